# fleet-aging

fleet-aging estimates how much insulation life each transformer of a fleet loses over a year of recorded load and weather. It's a command for a utility's asset engineers, and it runs on Linux.

It cuts each transformer's year into quarters, and simulates each of those pieces in a process of its own, with a time limit. A piece that runs too long is stopped, and run again as two halves. Each piece starts from the oil and winding temperatures that the one before it ended with, so the total is that of one unbroken run. One transformer's pieces run in order, while different transformers, or units, run side by side.

## Trying it
Build it, make up a fleet of three units, and run that fleet's year:

    stet release -o out/fleet-aging
    python3 sample/make_fleet.py tmp/grid 3
    out/fleet-aging run tmp/grid --year 2026

The last command prints:

    unit  hours lost  % of life
    T1       470.169     0.2612
    T2       592.410     0.3291
    T3      2314.799     1.2860

    No piece was split or failed.

The hours are hours of normal aging, with the winding at 110 °C, and a life is 180,000 of them.

If any of a unit's pieces fails, the rest of its year isn't run, and it gets no total. To see that, take away one unit's load:

    rm tmp/grid/load/T2.csv
    out/fleet-aging run tmp/grid --year 2026

The report now says what went wrong:

    unit  hours lost  % of life
    T1       470.169     0.2612
    T2    incomplete
    T3      2314.799     1.2860

    unit  piece                                      what happened
    T2    2026-01-01T00:00:00Z/2026-04-01T00:00:00Z  failed: exit code 2: fleet-aging: load/T2.csv: no such file or folder

A piece that was split is listed there too, as `split: ran too long`. A single minute can't be split, so one that runs too long fails.

## Running it on your own fleet
Put these CSV files in one folder, each with a header row. The made-up fleet in tmp/grid is an example of them all.

| File | What it holds |
|-|-|
| `fleet.csv` | A row for each unit, with the columns below |
| `load/ID.csv` | A unit's load, in the columns `time` and `load_mva` |
| `weather/STATION.csv` | The air's temperature at a station, in the columns `time` and `ambient_c` |

| Column of fleet.csv | Meaning |
|-|-|
| `id`, `station` | The ID and the STATION that name its load and its weather |
| `cooling` | `onan`, `onaf`, `ofaf` or `odaf`, which sets the model's exponents |
| `rated_mva` | Its rated load |
| `oil_rise_c` | Top oil over the air, at rated load |
| `winding_rise_c` | The winding's hottest spot over top oil, at rated load |
| `loss_ratio` | Load loss at rated load, divided by no-load loss |
| `oil_minutes`, `winding_minutes` | The two time constants |
| `reading_minutes` | The longest that a reading lasts. Without this column it's 60 |
| `load_codes` | Optionally, its recorder's own [codes for "no reading"](#codes-and-blanks) |

Times are RFC 3339, such as `2026-01-01T00:15:00Z`, and have to rise. A reading holds until the next one, but no longer than the unit's `reading_minutes`. A unit whose readings leave out any minute of the year is incomplete, unless you [fill that gap](#gaps-in-the-records). Load and weather may also come in [a file a month](#a-file-a-month).

Then run `fleet-aging run FOLDER` with these options, of which only `--year` is required:

| Option | What it sets |
|-|-|
| `--year 2026` | The calendar year |
| `--utc-offset -05:00` | The time zone in which the year begins. The default is UTC |
| `--time-limit 30s` | How long a piece may run. The default is a minute |
| `--jobs 8` | How many simulators run at once, if the system has room. The default is one for each core |
| `--simulator PROGRAM` | [Another simulator](#another-simulator) |
| `--fill-gaps 240` | The longest gap in the records to fill, in whole minutes from 1. By default none is filled |

It exits with 0 if every unit has a total, 1 if any is incomplete, 2 if it couldn't start, and 3 if the report couldn't be written. On four cores, 500 units with a load reading every 15 minutes take about 20 seconds.

**If a recorder is still writing to the folder, copy the folder and run the batch on the copy,** since a unit whose [files change](#files-that-change-during-a-batch) is incomplete.

## What's proved, and what's only tested
The bookkeeping is proved, which means that Stet's compiler has checked it for every input:
- A unit's pieces cover every minute of its year once, and each starts only from the temperatures that the one before it finished with.
- A unit's total is the sum of its pieces. If their results are the built-in model's, it equals one unbroken run's total to the last digit.
- A unit with a failed piece gets no total, and every piece that was split or failed has a row in the report.
- The gaps that are found are exactly the year's minutes that no reading covers, and only those that are short enough are filled.

The proofs stop at the physics, the processes, the files and the text. So the thermal equations, starting and stopping simulators, reading CSV, noticing a changed file and laying out the report are only tested. **The equations haven't been compared with a real transformer or another maker's simulator.** [The last section](#the-proofs-and-tests-in-detail) says just where each proof ends.

## Gaps in the records
A gap is an unbroken run of minutes in a unit's load or a station's weather that no reading covers, by the unit's `reading_minutes`. The `gaps` command lists each one that touches the year, and starts no simulator. Here it is on the fleet above, with a few hours cut out:

    sed -i '/^2026-03-31T2[1-3]/d; /^2026-04-01T0[01]/d' tmp/grid/load/T1.csv
    sed -i '/^2026-12-31/d' tmp/grid/weather/coast.csv
    out/fleet-aging gaps tmp/grid --year 2026

That prints:

    file               fill needed  gap
    load/T1.csv                255  2026-03-31T21:45:00Z/2026-04-01T02:00:00Z
    load/T2.csv              never  no such file or folder
    weather/coast.csv        never  2026-12-31T00:00:00Z/2027-01-01T00:00:00Z

`gap` is the part within the year, in UTC. `fill needed` is the least `--fill-gaps` that fills it, or `never`. A file that's missing or has a mistake gets one row, with the reason. A folder's gaps are listed under its own name, such as `load/T1`, but one with a mistake gets just one row, under the name of the file that has it. Rows go by the name that's shown, in byte order, then by start, then by `fill needed`, and one that several units share appears once.

It takes `--utc-offset` as `run` does. With no rows it prints `No gaps.` and exits with 0, and otherwise with 1. Exit codes 2 and 3 are as for `run`.

### Filling the short ones
To fill short gaps with a straight line, give `run` the longest that it may fill:

    out/fleet-aging run tmp/grid --year 2026 --fill-gaps 255

That gives T1 a total again. The report now begins:

    unit  hours lost  % of life  minutes filled
    T1       470.171     0.2612             255
    T2    incomplete
    T3      2314.799     1.2860               0

A gap is filled if it has a reading on each side, which may lie outside the year, and is no longer than asked. Its length is its whole length, even across the edge of a piece or the year. No minute of any other gap is filled, and its piece fails. Each filled minute takes the value, at its start, of the straight line from the last reading before the gap to the first after it, by their own times. For load the line joins their sizes, so from -50 to 50 it stays at 50.

`minutes filled` counts the year's minutes in which the unit's load, weather or both were filled. Filling doesn't change the exit code.

**A line misses any peak or outage inside a gap, so fill hours and not days.**

## More about the files
### A file a month
If there's no `load/ID.csv` and `load/ID` is a folder, `run`, `simulate` and `gaps` take the unit's load from that folder. The same goes for `weather/STATION`. If the single file is there, the folder is ignored.

    fleet.csv
    load/T1/2026-01.csv
    load/T1/2026-02.csv
    load/T2.csv
    weather/coast/2026-01.csv
    weather/coast/2026-02.csv

The files that count are directly in the folder, with names that end in `.csv` and don't begin with a dot. Everything else there is ignored. They're taken in the byte order of their names, so **name them like `2026-01.csv`, since `10.csv` comes before `2.csv`.**

Each has its own header row, and they're read as if their rows were in one file. So a reading holds on into the next file, a gap can be filled across files, and times have to rise from one file to the next, even in rows with a code or a blank. A file with only a good header adds nothing, and a folder with no file that counts has no readings.

The first mistake in reading order is given with its own file and line, as in `load/T1/2026-02.csv: line 2: the time isn't later than the one above it`.

### Codes and blanks
The values -99, -99.9, -999 and -9999 are a recorder's codes for "no reading", however they're spelled, so -99.00 is one too. A blank value is no reading either. A row with a code or a blank still needs a valid, rising time, and is otherwise passed over: the reading before it goes on, for no longer than `reading_minutes` from its own time.

A unit's `load_codes` is numbers with spaces between them, which replace the four codes for its load, or `none` for no codes. A blank cell, or no such column, means the four. Weather always has the four, and a blank is never a reading, even with `none`.

**A code that isn't listed passes for a real reading** if it's within the ranges, which are -100 to 100 °C for the air, and any load that keeps the oil and the winding within 300 °C.

### Mistakes and odd cases
A file whose header lacks one of its columns has a mistake, even if it has no rows or is empty. So does one that repeats a column that's read from it, even an optional one. Other columns are ignored, and may share a name.

**A row is one line.** A cell may have quoted commas and doubled quotes, but one with a line break in it is a mistake in any column, since it can't be told from two ditto marks (`"`) that have swallowed the rows between them.

**A value that's cut short is read as it stands,** so a file that breaks off after the `2` of `20.68` ends with a load of 2.

A leap second comes after 23:59:59 and before midnight, so 00:00 uses the midnight reading if there is one.

## The simulator
The built-in simulator steps through the top-oil, hot-spot and aging equations of IEEE C57.91 a minute at a time. A change in the air reaches the oil at the oil's own pace, as a change in load does. That's our choice: adding the air at once gave 7 to 8% more loss on the made-up fleet.

The year starts steady, at the temperatures that its first minute's load and weather would hold. **So a spike in just that minute counts for far too much.**

The batch runs the simulator with the `simulate` command, and you can too, over any span. Here it is on the made-up fleet, written afresh so that it has no gaps:

    python3 sample/make_fleet.py tmp/grid 3
    out/fleet-aging simulate --unit=T1 --span=2026-04-01T00:00:00Z/2026-07-01T00:00:00Z --oil-c=46.107123 --winding-c=57.030574 tmp/grid

It answers with the end temperatures and the loss:

    {"unit":"T1","span":"2026-04-01T00:00:00Z/2026-07-01T00:00:00Z","oil_c":68.077327,"winding_c":83.277167,"loss_minutes":7594.605454}

A span's last time is left out of it, and the year's first piece gets no temperatures.

### Another simulator
A program that's named by `--simulator` gets the same arguments, from `simulate` on. It has to print just such an answer, with at most six decimal places, and exit with 0. Whatever it started is killed as it exits, so a script has to wait for anything that carries its output: `sim "$@" | tee log` is safe, and `exec > >(tee log)` isn't. Its pieces add up to its own unbroken run only if those two temperatures are all the state that it has.

With `--fill-gaps`, every simulator also gets `--fill-gaps=MINUTES` just before the folder, and its answer needs `filled_minutes`, a whole number from 0 to the piece's length. `simulate` prints it last. Without a valid one, the piece fails with `failed: its answer has no valid filled_minutes`. The report adds up the finished pieces' counts.

## More about the time limit
However many jobs, units and files there are, a piece is stopped within a second of its limit, and one that ended in time counts. **The batch can only do that while it's running.** If it's paused, as by Ctrl-Z, or starved of the processor, or stuck on a disk that doesn't answer, its pieces run on and their time still passes. When it carries on, a piece that has ended counts even if it ended late, and one that's still running past its limit is stopped and split. That includes one that was only waiting for the batch to read its output.

The built-in simulator reads all of a unit's records for every piece, so splitting can't help with a limit that's shorter than that takes.

## Files that change during a batch
A unit rests on fleet.csv as the batch read it, and on its load and weather files as they were just before its first piece started. If one has changed when a piece would count as finished, that piece fails instead, with `failed: load/T1.csv changed during the batch`. Where several changed, the first of fleet.csv, load and weather is named. This holds with `--simulator` too. A piece that fails for another reason keeps that reason, one that runs too long is still split, and a unit that has finished keeps its total.

Where a folder is read, the unit rests on every file that counts there, and on there being no single file. So a new month fails the piece too, with `failed: load/T1/2026-03.csv changed during the batch`, and so does the folder's own coming or going. Whatever is ignored may change freely.

Writing to a file, adding to it, replacing, removing or creating it are all changes, even if the contents end up the same. A file that's missing throughout hasn't changed. The batch compares each file's identity, size, times and a checksum of its contents, so these changes can't be noticed:
- One that's undone before the piece ends, and leaves no trace in the file's times. That's so if a missing file, or an extra one in a unit's folder, is created and removed again, if a whole folder is swapped and swapped back, or if a file is written and restored through a memory mapping or within one tick of the disk's clock.
- One that's undone before the piece ends, down to the modification time, if the file has also got a new mode, owner or number of hard links.
- One to a file that the batch can't reach, though another simulator can, such as a file behind a link that leads out of the folder. Nor are any other files of such a simulator checked.
- Replacing the program that `--simulator` names.
- Repointing a link and restoring it before the piece ends, if that link is only on the way to the file, as `current.csv` is in `load/T1.csv -> ../current.csv -> v1/01.csv`.

It can also err the other way. A mode or a hard link that's changed and put back, as by a backup that makes hard links and then removes them, looks like a change that was undone, and can fail a unit.

## The proofs and tests in detail
What's said of a command here holds once its options are read. Reading the command line is only tested.

### The batch
**This is proved,** whatever the simulators report and in whatever order. A piece's two halves cover its minutes exactly, and only a single minute can't be split. Apart from the year's first, a piece starts only after its predecessor was reported finished, and with the temperatures that it reported. One that was reported as too slow is followed by its own first half. A unit never has two pieces running, no piece is started twice, and none starts after its unit has failed.

No more pieces run at once than the batch was told to allow, and when it ends, every one that it started has been reported. It never waits while it has a free slot and a unit that hasn't begun, though a piece that's waiting for the system to have room holds a slot.

A unit's total and its filled minutes are the sums of what was reported for it, over pieces that cover every minute of the year once. If each of those results is what the built-in model gives for the same records, both equal one unbroken run's, however the year was split. A unit has no total just if one of its own pieces failed, one of its single minutes ran too long, or its sum is too large to count.

**It's only tested** that the batch does end, that it follows `--jobs`, and that the last three quarters begin on the right dates. So is stopping a piece at `--time-limit` and not before, however busy the batch is, which is tried on a slow fake disk, and for real with 500 jobs. So is running a piece later, with the same result, if the system has no room for it. Too few open files are tried for real, and too few processes only on a fake system.

### A single piece
**This is proved.** A piece counts as finished if, and only if, its process exited with 0, printed an answer for that unit and span in at most 1 MiB, and then passed the check for changed files. With `--fill-gaps`, the answer also needs a count from 0 to the piece's length. The numbers are kept as they were read. The check lists the unit's files again, and fails the piece if that list differs from the one that was noted, or a comparison shows a change. A piece that crashed or was stopped keeps that outcome. `simulate` exits with 0 only after it has written the model's result, from the temperatures that it was given.

**It's only tested** that each process is started with the right arguments, that its output is collected, and that it's stopped with whatever it started. So is writing numbers as text and reading them back with no digit lost, and therefore that what reaches the batch is the model's result. Noting a unit's files just before its first piece, telling a changed file from an unchanged one, and naming the right one are tried on a fake disk and a real one.

**It's checked as the batch runs** that each answer is for the unit and span that were asked for, and that its numbers are in range, or else the piece fails. An outcome for a piece that isn't running would be a bug, and stops the program with no report.

### The records
**This is proved.** The files that were found in a folder are read once each, in the byte order of their names, unless there's a mistake. Each leaves the earlier files' readings as they were, and can add only later ones, counting midnight as later than a leap second just before it. Two readings share a time only at a midnight in UTC, where a leap second can put them. The built-in model's records have none of the unit's load codes as a load, and none of the four as weather, and dropping the codes keeps every other reading with its own time. Looking up a reading gives the latest one at or before the time that's asked for, unless that one is too old.

**It's only tested** that every row becomes a reading with its own time and value, unless it's a code or a blank, and that a file with a mistake is refused. The proofs would hold even if a row were lost. Dropping blanks, needing a valid and rising time in every row, placing a leap second among the other times, and reading fleet.csv with its `load_codes` are only tested too. So are choosing a unit's files, choosing between a single file and a folder, and which of a folder's files count, and that the same rows give the same totals, filled minutes and gaps however they're divided among files.

### Gaps and the model
**This is proved,** for any readings. The gaps that are found are exactly the year's minutes that no reading covers, in order, and none is found in two parts. A gap's `fill needed` is the least `--fill-gaps` with which the built-in model fills its minutes, and with less, or if it's `never`, none of them is filled. A minute is filled if, and only if, its gap has a reading on each side and is no longer than `--fill-gaps`. Its line joins those two readings, so it never uses a code. Looking up a minute's load and weather gives the reading wherever one covers it, and it fails in a gap that isn't filled, and nowhere else. The model counts each minute in which the load, the weather or both had no reading, once, and no other minute.

**It's only tested** that the model's equations are right, along with the times at which it looks up readings. They're compared with values worked out by hand, and with plain versions in Stet and Python. The values along a filled line are compared with ones worked out by hand and in Python. It's also only tested that `gaps` looks at each unit's load and weather over the whole year, and prints what it finds in order, with each row once.

### What's printed
**This is proved.** Only a bad offset, fleet.csv or simulator keeps the batch from running. It's given every unit that was read from fleet.csv, and the whole year from local midnight on 1 January. Each unit has one row, in that order, with its own total or else "incomplete" and no number. With `--fill-gaps`, a row with a total also has its filled minutes. Hours and percent are rounded to the nearest last digit. Every piece that was split or failed has a row, no other piece has one, and a failed process's row has the reason that was reported for it.

`run` exits with 0 only if every unit has a total and that report was written. If the batch ends and the report is written, it exits with 0 if every unit has a total, and otherwise with 1. `gaps` starts no program, and exits with 0 only if it found nothing and said so.

**It's only tested** that the rows are laid out well as text, and that the split and failed pieces are in order.

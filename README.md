# fleet-aging

Estimates how much insulation life each transformer of a fleet loses over a year of recorded load and weather. It runs on Linux.

Each transformer-quarter is simulated by a process of its own, with a time limit. A piece that runs too long is stopped, and run again as two halves. Each piece starts from the oil and winding temperatures that the one before it ended with, so one unit's pieces run in order, while different units run side by side.

## Running it
Build it with `stet release -o out/fleet-aging`, and try it on a made-up fleet:

    python3 sample/make_fleet.py tmp/grid 3
    rm tmp/grid/load/T2.csv
    out/fleet-aging run tmp/grid --year 2026

That prints:

    unit  hours lost  % of life
    T1       470.169     0.2612
    T2    incomplete
    T3      2314.799     1.2860

    unit  piece                                      what happened
    T2    2026-01-01T00:00:00Z/2026-04-01T00:00:00Z  failed: exit code 2: fleet-aging: load/T2.csv: no such file or folder

Hours are hours of normal aging, with the winding at 110 °C, and a life is 180,000 of them. A piece that was split is listed too, as `split: ran too long`.

| Option | What it sets |
|-|-|
| `--year 2026` | The calendar year |
| `--utc-offset -05:00` | The time zone in which the year begins. The default is UTC |
| `--time-limit 30s` | How long a piece may run. The default is a minute |
| `--jobs 8` | How many simulators run at once, if the system has room. The default is one for each core |
| `--simulator PROGRAM` | Another simulator (see below) |
| `--fill-gaps 240` | The longest gap in the records to fill, in whole minutes from 1 (see below). By default none is filled |

It exits with 0 if every unit has a total, 1 if any is incomplete, 2 if it couldn't start, and 3 if the report couldn't be written. On four cores, 500 units with a load reading every 15 minutes take about 20 seconds.

However many jobs, units and files there are, a piece is stopped within a second of its limit, and one that ended in time counts. **The batch can only do that while it's running.** If it's paused, as by Ctrl-Z, or starved of the processor, or stuck on a disk that doesn't answer, its pieces run on and their time still passes. When it carries on, a piece that has ended counts even if it ended late, and one that's still running past its limit is stopped and split. That includes one that was only waiting for the batch to read its output.

## The fleet's folder
| File | Columns |
|-|-|
| `fleet.csv` | A row for each unit, with the columns below |
| `load/ID.csv`, or a folder `load/ID` | `time`, `load_mva` |
| `weather/STATION.csv`, or a folder `weather/STATION` | `time`, `ambient_c` |

A file whose header lacks one of its columns has a mistake, even if it has no rows or is empty. So does one that repeats a column that's read from it, even an optional one. Other columns are ignored, and may share a name.

**A row is one line.** A cell may have quoted commas and doubled quotes, but one with a line break in it is a mistake in any column, since it can't be told from two ditto marks (`"`) that have swallowed the rows between them.

Times are RFC 3339, such as `2026-01-01T00:15:00Z`, and have to rise. A leap second comes after 23:59:59 and before midnight, so 00:00 uses the midnight reading if there is one. A reading holds until the next one, but no longer than the unit's `reading_minutes`. A unit whose readings leave out any minute of the year is incomplete, unless `--fill-gaps` fills it.

The values -99, -99.9, -999 and -9999 are a recorder's codes for "no reading", however they're spelled, so -99.00 is one too. A blank value is no reading either, even with `load_codes` of `none`. A row with a code or a blank still needs a valid, rising time, and is otherwise passed over: the reading before it goes on, for no longer than `reading_minutes` from its own time. **A code that isn't listed passes for a real reading** if it's within the ranges, which are -100 to 100 °C for the air, and any load that keeps the oil and the winding within 300 °C. **A value that's cut short is read as it stands,** so a file that breaks off after the `2` of `20.68` ends with a load of 2.

| Column of fleet.csv | Meaning |
|-|-|
| `id`, `station` | The names of its load's file or folder, and its weather's |
| `cooling` | `onan`, `onaf`, `ofaf` or `odaf`, which sets the model's exponents |
| `rated_mva` | Its rated load |
| `oil_rise_c` | Top oil over the air, at rated load |
| `winding_rise_c` | The winding's hottest spot over top oil, at rated load |
| `loss_ratio` | Load loss at rated load, divided by no-load loss |
| `oil_minutes`, `winding_minutes` | The two time constants |
| `reading_minutes` | The longest that a reading lasts. Without this column it's 60 |
| `load_codes` | Numbers with spaces between them, which replace the four codes for this unit's load, or `none` for no codes. A blank cell, or no such column, means the four. Weather always has the four |

### A file a month
If there's no `load/ID.csv` and `load/ID` is a folder, `run`, `simulate` and `gaps` take the unit's load from that folder. The same goes for `weather/STATION`. If the single file is there, the folder is ignored.

    fleet.csv
    load/T1/2026-01.csv
    load/T1/2026-02.csv
    load/T2.csv
    weather/coast/2026-01.csv
    weather/coast/2026-02.csv

The files that count are directly in the folder, with names that end in `.csv` and don't begin with a dot. Everything else there is ignored. They're taken in the byte order of their names, so **name them like `2026-01.csv`, since `10.csv` comes before `2.csv`.**

Each has its own header row, and they're read as if their rows were in one file. So a reading holds on into the next file, a gap can be filled across files, and times have to rise from one file to the next, even in rows with a code or a blank. A file with only a good header adds nothing, and a folder with no file that counts has no readings.

The first mistake in reading order is given with its own file and line, as in `load/T1/2026-02.csv: line 2: the time isn't later than the one above it`.

## Gaps in the records
A gap is an unbroken run of minutes that no reading in a single file or a folder covers, by the unit's `reading_minutes`. `gaps` lists each one that touches the year, and starts no simulator. Here it is on the fleet above, with a few hours cut out:

    sed -i '/^2026-03-31T2[1-3]/d; /^2026-04-01T0[01]/d' tmp/grid/load/T1.csv
    sed -i '/^2026-12-31/d' tmp/grid/weather/coast.csv
    out/fleet-aging gaps tmp/grid --year 2026

That prints:

    file               fill needed  gap
    load/T1.csv                255  2026-03-31T21:45:00Z/2026-04-01T02:00:00Z
    load/T2.csv              never  no such file or folder
    weather/coast.csv        never  2026-12-31T00:00:00Z/2027-01-01T00:00:00Z

`gap` is the part within the year, in UTC. `fill needed` is the least `--fill-gaps` that fills it, or `never`. A file that's missing or has a mistake gets one row, with the reason. A folder's gaps are listed under its own name, such as `load/T1`, but one with a mistake gets just one row, under the name of the file that has it. Rows go by the name that's shown, in byte order, then by start, then by `fill needed`, and one that several units share appears once.

It takes `--utc-offset` as `run` does. With no rows it prints `No gaps.` and exits with 0, and otherwise with 1. Exit codes 2 and 3 are as for `run`.

### Filling the short ones
    out/fleet-aging run tmp/grid --year 2026 --fill-gaps 255

That gives T1 a total again. The report now begins:

    unit  hours lost  % of life  minutes filled
    T1       470.171     0.2612             255
    T2    incomplete
    T3      2314.799     1.2860               0

A gap is filled if it has a reading on each side, which may lie outside the year, and is no longer than asked. Its length is its whole length, even across the edge of a piece or the year. No minute of any other gap is filled, and its piece fails. Each filled minute takes the value, at its start, of the straight line from the last reading before the gap to the first after it, by their own times. For load the line joins their sizes, so from -50 to 50 it stays at 50.

`minutes filled` counts the year's minutes in which the unit's load, weather or both were filled. Filling doesn't change the exit code.

**A line misses any peak or outage inside a gap, so fill hours and not days.**

## Files that change during a batch
**If a recorder is still writing to the folder, copy the folder and run the batch on the copy.**

A unit rests on fleet.csv as the batch read it, and on its load and weather files as they were just before its first piece started. If one has changed when a piece would count as finished, that piece fails instead, with `failed: load/T1.csv changed during the batch`. Where several changed, the first of fleet.csv, load and weather is named. This holds with `--simulator` too. A piece that fails for another reason keeps that reason, one that runs too long is still split, and a unit that has finished keeps its total.

Where a folder is read, the unit rests on every file that counts there, and on there being no single file. So a new month fails the piece too, with `failed: load/T1/2026-03.csv changed during the batch`, and so does the folder's own coming or going. Whatever is ignored may change freely.

Writing to a file, adding to it, replacing, removing or creating it are all changes, even if the contents end up the same. A file that's missing throughout hasn't changed. The batch compares each file's identity, size, times and a checksum of its contents, so these changes can't be noticed:
- One that's undone before the piece ends, and leaves no trace in the file's times. That's so if a missing file, or an extra one in a unit's folder, is created and removed again, if a whole folder is swapped and swapped back, or if a file is written and restored through a memory mapping or within one tick of the disk's clock.
- One that's undone before the piece ends, down to the modification time, if the file has also got a new mode, owner or number of hard links.
- One to a file that the batch can't reach, though another simulator can, such as a file behind a link that leads out of the folder. Nor are any other files of such a simulator checked.
- Replacing the program that `--simulator` names.
- Repointing a link and restoring it before the piece ends, if that link is only on the way to the file, as `current.csv` is in `load/T1.csv -> ../current.csv -> v1/01.csv`.

It can also err the other way. A mode or a hard link that's changed and put back, as by a backup that makes hard links and then removes them, looks like a change that was undone, and can fail a unit.

## The simulator
The built-in simulator steps through the top-oil, hot-spot and aging equations of IEEE C57.91 a minute at a time. A change in the air reaches the oil at the oil's own pace, as a change in load does. That's our choice: adding the air at once gave 7 to 8% more loss on the made-up fleet.

The year starts steady, at the temperatures that its first minute's load and weather would hold. **So a spike in just that minute counts for far too much.**

The batch runs the simulator like this, and you can too, over any span:

    out/fleet-aging simulate --unit=T1 --span=2026-04-01T00:00:00Z/2026-07-01T00:00:00Z --oil-c=46.107123 --winding-c=57.030574 tmp/grid

It answers with the end temperatures and the loss:

    {"unit":"T1","span":"2026-04-01T00:00:00Z/2026-07-01T00:00:00Z","oil_c":68.077327,"winding_c":83.277167,"loss_minutes":7594.605454}

A span's last time is left out of it, and the year's first piece gets no temperatures. A program that's named by `--simulator` gets the same arguments, from `simulate` on. It has to print just such an answer, with at most six decimal places, and exit with 0. Whatever it started is killed as it exits, so a script has to wait for anything that carries its output: `sim "$@" | tee log` is safe, and `exec > >(tee log)` isn't. Its pieces add up to its own unbroken run only if those two temperatures are all the state that it has.

With `--fill-gaps`, every simulator also gets `--fill-gaps=MINUTES` just before the folder, and its answer needs `filled_minutes`, a whole number from 0 to the piece's length. `simulate` prints it last. Without a valid one, the piece fails with `failed: its answer has no valid filled_minutes`. The report adds up the finished pieces' counts.

## What's proved, and what's tested
Proved of the batch, whatever its simulators report and in whatever order:
- A piece's two halves cover its minutes exactly, with no gap or overlap. Only a single minute can't be split.
- Apart from the year's first, a piece starts only after its predecessor was reported finished, and with the temperatures that it reported. A piece that was reported as too slow is followed by its own first half.
- A unit never has two pieces running, no piece is started twice, and none starts after its unit has failed.
- No more pieces run at once than the batch was told to allow, and when it ends, every one that it started has been reported.
- It never waits while it has a free slot and a unit that hasn't begun. A piece that's waiting for the system to have room counts as started, and holds a slot.
- A unit's total is the sum of the losses that were reported for that unit, over pieces that cover every minute of the year once. Its filled minutes are the sum of those pieces' counts.
- If each of those results is what the built-in model gives for the same records, the total and the filled minutes equal one unbroken run's to the last digit, however the year was split.
- When the batch ends, a unit has a total unless one of its own pieces failed, one of its single minutes ran too long, or its sum is too large to count. Then it has none.

Proved of what's printed:
- Once its options are read, only a bad offset, fleet.csv or simulator keeps the batch from running. It's given every unit that was read from fleet.csv, and the whole year from local midnight on 1 January.
- Each unit has one row, in that order, with its own total or else "incomplete" and no number. With `--fill-gaps`, a row with a total also has its filled minutes. Hours and percent are rounded to the nearest last digit.
- Every piece that was split or failed has a row, and no other piece has one. A failed process's row has the reason that was reported for it.
- Once its options are read, `run` exits with 0 only if every unit has a total and that report was written. If the batch ends and the report is written, it exits with 0 or 1 as above.
- Once its options are read, `gaps` starts no program, and exits with 0 only if it found nothing and said so.

Proved of a single piece:
- It counts as finished if, and only if, its process exited with 0, printed an answer for that unit and span in at most 1 MiB, and then passed the check for changed files. With `--fill-gaps`, the answer also needs a count from 0 to the piece's length. The numbers are kept as they were read.
- That check lists the unit's files again, and compares each with what was noted before the first piece. The piece fails if the two lists differ, or a comparison shows a change. That a changed file does show is only tested. A piece that crashed or was stopped keeps that outcome.
- Once its options are read, `simulate` exits with 0 only after it has written the model's result, from the temperatures that it was given.
- The built-in model's records have none of the unit's load codes as a load, and none of the four as weather. Dropping the codes keeps every other reading, with its own time.
- The files that were found in a folder are read once each, in the byte order of their names, unless there's a mistake. Each leaves the earlier files' readings as they were, and can add only later ones, counting midnight as later than a leap second just before it.
- Looking up a reading gives the latest one at or before the time that's asked for, unless that one is too old.

Proved of gaps, for any readings:
- The gaps that are found in a unit's load or weather are exactly the year's minutes that no reading covers. They're in order, and none is found in two parts.
- A gap's `fill needed` is the least `--fill-gaps` with which the built-in model fills its minutes. With less, or if it's `never`, none of them is filled.
- A minute is filled if, and only if, it's in a gap that has a reading on each side and is no longer than `--fill-gaps`. Its line joins those two readings, so it never uses a code.
- Looking up a minute's load and weather gives the reading wherever one covers it. It fails in a gap that isn't filled, and nowhere else.
- The built-in model counts each minute in which the load, the weather or both had no reading, once, and no other minute.

The proofs stop at the processes, the files and the text. These are only tested:
- That every row of a file becomes a reading with its own time and value, unless it's a code or a blank, and that a file with a mistake is refused. The proofs would hold even if a row were lost.
- The model's equations, and the times at which it looks up readings, against values worked out by hand and plain versions in Stet and Python. They haven't been compared with a real transformer or another maker's simulator.
- Starting each process with the right arguments, collecting its output, and stopping it and whatever it started.
- That a blank is dropped from the records, that every row needs a valid, rising time, even with a code or a blank, and where a leap second falls among the others.
- The values along a line that fills a gap, against values worked out by hand and a plain version in Python.
- Choosing between a single file and a folder, which of a folder's files count, and that the same rows give the same totals, filled minutes and gaps however they're divided among files.
- That `gaps` looks at each unit's load and weather over the whole year, and prints what it finds in order, with each row once.
- That a unit's files are noted just before its first piece, that a changed file is told from an unchanged one, and that the right file is named. These are tried on a fake disk and a real one.
- That a piece the system has no room for runs later, with the same result. Too few open files are tried for real, and too few processes only on a fake system.
- That the batch does end, that it follows `--jobs`, and that a piece is stopped at `--time-limit` and not before, however busy the batch is. That's tried on a slow fake disk, and for real with 500 jobs.
- Writing temperatures, losses and filled minutes as text and reading them back with no digit lost. So it's only tested that what reaches the batch is the model's result.
- Reading the command line and the files, including `load_codes`, choosing a unit's files, and the dates on which the last three quarters begin.
- Laying the report's rows out as text, and the order of the split and failed pieces.

Checked as it runs: that each answer is for the unit and span that were asked for, and that its numbers are in range, or else the piece fails. An outcome for a piece that isn't running would be a bug, and stops the program with no report.

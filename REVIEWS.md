# Reviews

## 2027-01-07, at 0050075
Two bugs, both seen in the built program.

The small cases use `--year 2026` and this fleet, whose weather is one row, `2026-01-01T00:00:00Z,30`, under its header:

    id,station,cooling,rated_mva,oil_rise_c,winding_rise_c,loss_ratio,oil_minutes,winding_minutes,reading_minutes
    T1,w,onan,50,55,25,4.5,180,5,600000

Its `load/T1/01.csv` is `time,load_mva` and `2026-01-01T00:00:00Z,50`, which alone gives 8760.000 hours.

### Bug 1: a one-line file with no header is dropped, and the total is wrong with no warning
- **Input:** add `load/T1/02.csv`, whose only line is `2026-07-01T00:00:00Z,60`.
- **Right answer:** T1 is incomplete, with a mistake in `load/T1/02.csv`, `gaps` lists that file, and both exit with 1. README.md says that each file has its own header row, and NOTES.md that "a file without its `load_mva` or `ambient_c` column has a mistake". That's what happens if the file has a second row.
- **What it did:** `run` gave 8760.000 hours, `gaps` said `No gaps.`, and both exited with 0. With a header above that line, the total is 48005.066.

It happens with the default `reading_minutes` too. In the made-up fleet, cut into months, move July's last row to `load/T1/2026-07b.csv` as `2026-07-31T23:45:00Z,70`. T1 gets 537.604 hours with a header there, and 470.170 without.

Weather does the same. Any other single line passes for a header too, such as `time,mva`, `Export failed: recorder offline` or a run of NUL bytes. Where that leaves a hole, it's listed as a gap, and the bad file isn't named.

### Bug 2: with a large `--jobs`, a piece can run far past `--time-limit`, and isn't stopped or split
- **Input:** `python3 sample/make_fleet.py grid 500`, with each file cut into a folder of daily files, such as `load/T1/2026-01-01.csv`. Then `run grid --year 2026 --time-limit 1s --jobs 500 --simulator ./slow.sh`, where slow.sh is:

      #!/bin/sh
      unit=${2#--unit=} span=${3#--span=}
      [ "$unit $span" = "T1 2026-01-01T00:00:00Z/2026-04-01T00:00:00Z" ] && sleep 5
      echo "{\"unit\":\"$unit\",\"span\":\"$span\",\"oil_c\":50,\"winding_c\":60,\"loss_minutes\":60}"

- **Right answer:** T1's first quarter is killed after a second, rerun as halves, and listed as `split: ran too long`, as it is with `--jobs 4`. SPEC.md says that a quarter that runs too long is stopped, and NOTES.md that it's "killed at once".
- **What it did:** the piece ran for all five seconds and was counted, and the report said `No piece was split or failed.` That happened in four runs of four, on four cores. A piece that would have taken 20 seconds was killed only after about 10.

With single files and a 1.5-second piece, it happened in two runs of six. It wasn't seen with `--jobs 4` or `--jobs 64`. The harm is to the limit and the list of split pieces, since splitting doesn't change a real simulator's total.

### For the owner to decide
Each of these gave a wrong total and exit code 0. README.md or NOTES.md admits the first four.
1. **A file that comes and goes within one piece.** A 60 MVA file that was in `load/T1` only during the second quarter gave 27947.713 hours, where the fleet before and after gives 8760.000. A passing `load/T1.csv` gave 28161.169. This is the open question in NOTES.md.
2. **A file that's swapped and swapped back within one piece.** Keeping the original under a new hard link, replacing it and putting it back gave 28161.169. So did repointing and restoring the second link of `load/T1.csv -> ../current.csv -> v1/01.csv`, which isn't among README.md's examples.
3. **A misspelled optional column.** With `load_code` for `load_codes`, an hour of the code -88 was taken for a load, and gave 8846.795 for 8760.000. Should an unknown column get a warning?
4. **A code that's nearly a listed one.** An hour of air at -99.900002, which is -99.9 as a 32-bit float prints it, gave 8749.669 for 8760.000.
5. **A file that's cut short in its last value.** In the made-up fleet, July's last load of `20.68` cut to `2`, with no newline, gave 470.136 for 470.169. A last line needs no newline, so that's valid CSV, but a file a month gives twelve places for it.

### What else was tried, with nothing found
- 600 random sets of records, with codes, blanks, mixed offsets, BOMs, CRLF and swapped columns, divided among oddly named files. `simulate`, with and without filling, and `gaps` matched a separate model in Python.
- About 50 odd or broken CSV files, 30 odd ids, the extremes of the options, and links that are absolute, broken, looping or lead outside.
- Adding, removing, renaming and relinking files during a batch, and changing ignored ones.
- Limits of 5 to 39 open files, SIGINT, SIGTERM, SIGHUP and SIGKILL during a piece, and a full or closed output.
- Large records, which all gave the same total however they were divided: 300 units in daily files took 32 s, and 8 units with five years of one-minute readings took 5 s. Hourly files cost about 2 s a unit.

## 2027-01-07, second review, at 1730057
Two small bugs, both seen in the built program. Each refuses good records, and neither gives a wrong total. The code hasn't changed since the review above, so its two bugs still stand, and are worse than these.

The cases use that review's fleet, with its load as the single file `load/T1.csv`, which gives 8760.000 hours.

### Bug 3: a file is refused if two of its ignored columns have the same name
- **Input:** a `load/T1.csv` with a quality flag after each channel:

      time,load_mva,quality,amps,quality
      2026-01-01T00:00:00Z,50,good,418,good

- **Right answer:** 8760.000 hours, `No gaps.`, and exit code 0. NOTES.md says that "columns that README.md doesn't name are ignored", and the file is read if the last column is renamed `quality2`.
- **What it did:** T1 was incomplete, with `load/T1.csv: two columns have the same name, on line 1`. `gaps` listed the file as `never`, and both exited with 1.

Weather does the same. In fleet.csv, two columns named `note` stop the whole batch, with exit code 2. Two of `time`, `load_mva` or `rated_mva` are refused too, which is right.

### Bug 4: a leap second makes rising times a mistake
- **Input:** `--year 2016`, with the weather's row at `2016-01-01T00:00:00Z`, and this load:

      time,load_mva
      2016-01-01T00:00:00Z,50
      2016-12-31T23:59:60Z,50
      2017-01-01T00:00:00Z,50

- **Right answer:** 8784.000 hours. README.md asks for RFC 3339 times that rise, and these do, since 2016 ended with a leap second. That's the total if the last row is left out, or is a second later.
- **What it did:** T1 was incomplete, with `load/T1.csv: line 4: the time isn't later than the one above it`.

It takes a row on the leap second and another on the next, so it would only meet a recorder that logs every second.

### For the owner to decide
1. **One minute's load at the very start of the year counts for far too much.** With 90 MVA for just the first minute, and then 50, the total is 9379.129. The same minute at 00:01 gives 8760.286. At 110 MVA they're 24010.948 and 8760.441, both with exit code 0. At 125 the unit fails for passing 300 °C, where a minute later it gets 8760.589. That follows from NOTES.md's steady start, which doesn't use December's records even if they're there. Should the year warm up on them?
2. **A simulator that's replaced during a batch isn't noticed.** Replacing the `--simulator` script during the second quarter gave 202.000 hours and exit code 0, where the old script gives 4.000 and the new one 400. Replacing fleet-aging itself is safe.
3. **Nor is a change behind a link that leads out of the folder,** with a `--simulator` that follows it. The total mixed both versions, with exit code 0. README.md admits this. There was a warning about the link, but it tells the engineer to edit package.stet, and doesn't say that the file goes unchecked.
4. **A ditto mark can drop a unit from the report.** Give fleet.csv a last column `note`, with `spare` for T1 and a lone `"` for T2 and T3. The report has T1 and T2, doesn't mention T3, and exits with 0. A load file loses rows in the same way. That's valid CSV, for one cell with a line break in it, so should such a cell be refused?
5. **A backup that makes hard links and later removes them fails a unit.** `cp -al` of the fleet during one piece is fine, but deleting that copy during the next gave `failed: fleet.csv changed during the batch`. So did `chmod 444` and then `chmod 644`. NOTES.md says that a new mode or number of links isn't a change, and has no exception for one that's put back. It errs on the safe side.

### What else was tried, with nothing found
- 60 random years through `run --fill-gaps`, from the year 2 to 9998, with leap years, offsets up to 23:59, air down to -55 °C and time constants from 0.1 to 2000 minutes. Totals and filled minutes matched a separate model in Python, and were the same after 256 forced splits.
- Tiny, huge and misspelled ratings, `reading_minutes` and `load_codes`. Decimal commas, short rows, stray quotes, CR line ends, Latin-1 and UTF-16 were refused with a reason.
- About 35 odd simulators: exponents, repeated fields, sums that overflow, floods of output or errors, terminal escapes, and ones that stop themselves, kill their group or leave daemons. None left a process behind, or harmed another unit.
- About 30 ways to name the fleet's folder, a fleet inside another, and swapping or repointing the whole folder during a batch.
- Three batches at once on one folder, pausing a batch, ignored signals and a closed input. While a batch is paused, its pieces run on past the limit, much as in bug 2.
- Size: a year of 10-second readings took 2 s, 3,000 units with a trivial simulator 11 s, and listing 2 million gaps 3 s and 700 MB. Every piece reads all of its unit's records, so splitting can't help with a limit that's shorter than that takes.

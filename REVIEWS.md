# Reviews

## 2027-01-07, at 0050075
Two bugs, both seen in the built program.

The small cases use `--year 2026` and this fleet, whose weather is one row, `2026-01-01T00:00:00Z,30`, under its header:

    id,station,cooling,rated_mva,oil_rise_c,winding_rise_c,loss_ratio,oil_minutes,winding_minutes,reading_minutes
    T1,w,onan,50,55,25,4.5,180,5,600000

Its `load/T1/01.csv` is `time,load_mva` and `2026-01-01T00:00:00Z,50`, which alone gives 8760.000 hours.

### Bug 1: a one-line file with no header is dropped, and the total is wrong with no warning
- **Input:** add `load/T1/02.csv`, whose only line is `2026-07-01T00:00:00Z,60`.
- **Right answer:** T1 is incomplete, with a mistake in `load/T1/02.csv`, `gaps` lists that file, and both exit with 1. README.md says that each file has its own header row, and NOTES.md that "a file without its `load_mva` or `ambient_c` column has a mistake". That's what happens if the file has a second row.
- **What it did:** `run` gave 8760.000 hours, `gaps` said `No gaps.`, and both exited with 0. With a header above that line, the total is 48005.066.

It happens with the default `reading_minutes` too. In the made-up fleet, cut into months, move July's last row to `load/T1/2026-07b.csv` as `2026-07-31T23:45:00Z,70`. T1 gets 537.604 hours with a header there, and 470.170 without.

Weather does the same. Any other single line passes for a header too, such as `time,mva`, `Export failed: recorder offline` or a run of NUL bytes. Where that leaves a hole, it's listed as a gap, and the bad file isn't named.

### Bug 2: with a large `--jobs`, a piece can run far past `--time-limit`, and isn't stopped or split
- **Input:** `python3 sample/make_fleet.py grid 500`, with each file cut into a folder of daily files, such as `load/T1/2026-01-01.csv`. Then `run grid --year 2026 --time-limit 1s --jobs 500 --simulator ./slow.sh`, where slow.sh is:

      #!/bin/sh
      unit=${2#--unit=} span=${3#--span=}
      [ "$unit $span" = "T1 2026-01-01T00:00:00Z/2026-04-01T00:00:00Z" ] && sleep 5
      echo "{\"unit\":\"$unit\",\"span\":\"$span\",\"oil_c\":50,\"winding_c\":60,\"loss_minutes\":60}"

- **Right answer:** T1's first quarter is killed after a second, rerun as halves, and listed as `split: ran too long`, as it is with `--jobs 4`. SPEC.md says that a quarter that runs too long is stopped, and NOTES.md that it's "killed at once".
- **What it did:** the piece ran for all five seconds and was counted, and the report said `No piece was split or failed.` That happened in four runs of four, on four cores. A piece that would have taken 20 seconds was killed only after about 10.

With single files and a 1.5-second piece, it happened in two runs of six. It wasn't seen with `--jobs 4` or `--jobs 64`. The harm is to the limit and the list of split pieces, since splitting doesn't change a real simulator's total.

### For the owner to decide
Each of these gave a wrong total and exit code 0. README.md or NOTES.md admits the first four.
1. **A file that comes and goes within one piece.** A 60 MVA file that was in `load/T1` only during the second quarter gave 27947.713 hours, where the fleet before and after gives 8760.000. A passing `load/T1.csv` gave 28161.169. This is the open question in NOTES.md.
2. **A file that's swapped and swapped back within one piece.** Keeping the original under a new hard link, replacing it and putting it back gave 28161.169. So did repointing and restoring the second link of `load/T1.csv -> ../current.csv -> v1/01.csv`, which isn't among README.md's examples.
3. **A misspelled optional column.** With `load_code` for `load_codes`, an hour of the code -88 was taken for a load, and gave 8846.795 for 8760.000. Should an unknown column get a warning?
4. **A code that's nearly a listed one.** An hour of air at -99.900002, which is -99.9 as a 32-bit float prints it, gave 8749.669 for 8760.000.
5. **A file that's cut short in its last value.** In the made-up fleet, July's last load of `20.68` cut to `2`, with no newline, gave 470.136 for 470.169. A last line needs no newline, so that's valid CSV, but a file a month gives twelve places for it.

### What else was tried, with nothing found
- 600 random sets of records, with codes, blanks, mixed offsets, BOMs, CRLF and swapped columns, divided among oddly named files. `simulate`, with and without filling, and `gaps` matched a separate model in Python.
- About 50 odd or broken CSV files, 30 odd ids, the extremes of the options, and links that are absolute, broken, looping or lead outside.
- Adding, removing, renaming and relinking files during a batch, and changing ignored ones.
- Limits of 5 to 39 open files, SIGINT, SIGTERM, SIGHUP and SIGKILL during a piece, and a full or closed output.
- Large records, which all gave the same total however they were divided: 300 units in daily files took 32 s, and 8 units with five years of one-minute readings took 5 s. Hourly files cost about 2 s a unit.

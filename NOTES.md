# Notes

## What must always hold
1. When a piece is split, its two halves cover its minutes exactly, with no gap or overlap.
2. No piece starts until its predecessor has exited successfully and reported its end temperatures, and it starts from just those temperatures.
3. A transformer's loss of life and its filled minutes are the sums over its pieces, with every minute of the year counted once. They equal those of one unbroken run, however the year was split.
4. Every transformer is in the report, and so is every piece that was split or failed. One with any failed piece is incomplete and is never given a partial total, and its trouble doesn't change another's result.
5. A code for "no reading", or a blank, is never used as a load or a temperature, even to fill a gap, and never makes an earlier reading last longer.
6. Filling never changes a minute that a reading covers, and never touches a gap that's longer than asked. A total that rests on filled minutes says how many.
7. `gaps` and the built-in simulator agree on where each unit's gaps are, and on what it takes to fill them.
8. A unit's total comes from one version of its files, or the unit is incomplete, except for the changes that README.md lists as unnoticeable. For a folder, that includes which files count in it, and that there's no single file.
9. However the same rows are divided among a folder's files, the totals, the minutes filled and the gaps are those that one file would give.
10. No row is lost unnoticed: it's read, or its file is refused.
11. However busy the batch is with other units, a piece is stopped at its limit, and not before.

## Other rules
### Pieces
- The time limit is wall-clock time, and each half gets all of it. A piece that's over it is killed, with every process that it started, even if it has already printed its answer.
- If a piece has an odd number of minutes, its second half gets the extra one.
- A piece that has waited for open files or processes gets its whole time limit from when it does start. It fails if there's no room for it even with no other running.
- A simulator that prints more than 1 MiB is stopped at once. The report shows the last line of errors from a simulator that exited with an error or was killed.
- Without `--fill-gaps`, an answer's `filled_minutes` is ignored.
- A unit's pieces are reported in the order that they ran. The report's times are in UTC, whatever `--utc-offset` is.
- A batch that's interrupted prints no report, stops its simulators, and keeps nothing for the next run.

### Readings
- A minute that a reading covers uses the latest reading at or before its start, with no interpolation. So a reading at 02:00:01 first covers 02:01, and a gap before it includes 02:00. A negative load heats as much as a positive one.
- Load and weather share one `reading_minutes`, so with hourly weather, load readings that are due every 15 minutes can be an hour apart unnoticed.
- Where a gap in the load meets one in the weather, each has its own length.
- A leap second adds no time to the year, so a reading in any part of it lasts, and anchors a filled line, from midnight. It's accepted at the end of any June or December in UTC, and nowhere else.
- The built-in simulator rounds temperatures to millionths in each minute, so a total's last digits can differ from those of the unrounded equations. The owner has confirmed the rounded figures.
- The oil and the winding can't go below -100 °C. A temperature that's out of its range, and isn't a code, is taken for a bad record and fails the piece.

### Mistakes in a file
- A mistake anywhere in fleet.csv, such as a repeated id, stops the batch before it starts anything. A mistake anywhere in a load or weather file, even outside the year, fails the first piece of each unit that uses it.
- Since other columns are ignored, a misspelled `reading_minutes` leaves it at 60, and a misspelled `load_codes` leaves the four usual codes.
- A lone CR in a quoted cell is a line break too. A row whose quotes aren't valid CSV, as when one is never closed, has that as its reason instead.
- An empty line isn't a row. Nor is a line of nothing but commas in fleet.csv, though in a load or weather file that's a mistake.
- A cell with only spaces in it is blank. If a header lacks several columns, the reason names the first in README.md's order.

### Folders and links
- Anything named `load/ID.csv` is the single file, even a broken link, so the folder isn't read in its place. An id or a station of `.` or `..` can't have a folder.
- In a folder, a subfolder or a named pipe is ignored even if its name ends in `.csv`. A link counts as what it leads to. One that's broken or leads out of the fleet's folder is a mistake, so that no month is left out unnoticed.
- A folder that can't be listed or reached is a mistake, under the folder's name.
- If a file's name isn't UTF-8, it's read in the order of its own bytes, and shown with U+FFFD for the bad ones.
- A link in the fleet's folder can't lead this program out of it, and the batch warns of one that tries to.

### Changes during a batch
- A new mode, owner or number of hard links isn't a change to a file, unless it's put back. Anything else that moves its times counts as one, such as `touch`, or setting the mode that it already had, since that looks just like a change that was undone. So does becoming readable or unreadable.
- Of the changes to a unit's load or weather, the single file's is named first, then the folder's coming or going, and then its files' in reading order.

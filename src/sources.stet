// The three files that a unit's total rests on, and whether they're still as they were.
import ./fleet { Unit }
import ./folder { Snapshot }

// `fleet_file` is from just before `units` were read from it.
pub data Sources { folder: Path, fleet_file: Snapshot, units: List<Unit> }

// Returns fleet.csv as the batch read it, and the unit's load and weather files as they are now.
pub fn Sources.snapshots(self, id: Str) -> List<Snapshot> {
  claim result.size == 3 and result[0] == @fleet_file
  claim any unit in @units {
    unit.id == id
      and result[1].name == folder.load_stem(unit) + ".csv"
      and result[2].name == folder.weather_stem(unit) + ".csv"
  }

  unit = @units.first_where(unit => unit.id == id) else panic("the batch runs only these units")
  load = folder.snapshot(@folder, folder.load_stem(unit) + ".csv")
  weather = folder.snapshot(@folder, folder.weather_stem(unit) + ".csv")
  [@fleet_file, load, weather]
}

// Returns the name of the first of these files that isn't as it was.
pub fn Sources.first_changed(self, files: [Snapshot]) -> Text? {
  // Each file is looked at afresh, and none is blamed unless it was seen to differ.
  claim if result is some(name) {
    any at in 0..files.size {
      files[at].name == name
        and last folder.snapshot returned now
        and now.name == name
        and not files[at].matches(now)
        and every file in files[..at] { was_seen_unchanged(file) }
    }
  } else {
    every file in files { was_seen_unchanged(file) }
  }

  for file in files {
    if not file.matches(folder.snapshot(@folder, file.name)) { return file.name }
  }

  none
}

spec fn was_seen_unchanged(file: Snapshot) -> Bool {
  any folder.snapshot returned now { now.name == file.name and file.matches(now) }
}

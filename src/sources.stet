// The files that a unit's total rests on, and whether they're still as they were.
import ./fleet { Unit }
import ./folder { Snapshot }

// `fleet_file` is from just before `units` were read from it.
pub data Sources { folder: Path, fleet_file: Snapshot, units: List<Unit> }

// Returns fleet.csv as the batch read it, and the unit's load and weather files as they are now.
pub fn Sources.snapshots(self, id: Str) -> List<Snapshot> {
  claim any Sources.records(_, asked) returned records {
    asked == id and result == [@fleet_file] + records
  }

  [@fleet_file] + @records(id)
}

fn Sources.records(self, id: Str) -> List<Snapshot> {
  claim any unit in @units {
    unit.id == id and any folder.snapshots(_, load_stem) returned load {
      any folder.snapshots(_, weather_stem) returned weather {
        load_stem == folder.load_stem(unit)
          and weather_stem == folder.weather_stem(unit)
          and result == load + weather
      }
    }
  }

  unit = @units.first_where(unit => unit.id == id) else panic("the batch runs only these units")
  load = folder.snapshots(@folder, folder.load_stem(unit))
  load + folder.snapshots(@folder, folder.weather_stem(unit))
}

// Returns the name of the first of the unit's files that isn't as it was, or is new.
pub fn Sources.first_changed(self, id: Str, files: [Snapshot]) -> Text? {
  // The files are found and looked at afresh, and what's seen is compared with all that was noted.
  claim any folder.snapshot returned fleet_file {
    fleet_file.name == "fleet.csv".bytes
      and any Sources.records(_, asked) returned records {
        asked == id and any first_difference(before, now) returned name {
          before == files
            and now == [fleet_file] + records
            and result == name.map(bytes => bytes.utf8_lossy())
        }
      }
  }

  now = [folder.snapshot(@folder, folder.fleet_name)] + @records(id)
  first_difference(files, now).map(name => name.utf8_lossy())
}

fn first_difference(before: [Snapshot], now: [Snapshot]) -> List<u8>? {
  // Nothing has changed just if the same files are there, and each is as it was.
  claim (result is none)
    == (before.size == now.size and every at in 0..now.size { is_kept(before, now, at) })

  // What's named is at the first place where they differ.
  claim if result is some(name) {
    any at in 0..max(before.size, now.size) {
      (before.get(at)?.name == name or now.get(at)?.name == name)
        and not is_kept(before, now, at)
        and every earlier in 0..at { is_kept(before, now, earlier) }
    }
  }

  for at, was in before {
    file = now.get(at) else return was.name

    // Where the names part, the lesser is the one that came or went.
    if file.name != was.name {
      return if file.name < was.name { file.name } else { was.name }
    }

    if not was.matches(file) { return was.name }
  }

  now.get(before.size)?.name
}

spec fn is_kept(before: [Snapshot], now: [Snapshot], at: Int) -> Bool {
  before.get(at) is some(was)
    and now.get(at) is some(file)
    and was.name == file.name
    and was.matches(file)
}

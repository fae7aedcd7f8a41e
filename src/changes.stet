// The check for changed files: what a unit's total rests on, and whether it's still as it was.
import system { FileTime }
import tasks
import unix { Metadata }
import ./fleet { Unit }
import ./folder

pub type Sources {
  pub readonly fleet_folder: Path,
  fleet_file: Snapshot,  // This is from just before `units` were read from it.
  units: List<Unit>,
  pub readonly rests_on: Map<Text, List<Snapshot>> = Map(),  // It has each unit that has begun.
}

pub fn Sources.new(
  fleet_folder: Path,
  take fleet_file: Snapshot,
  take units: List<Unit>,
) -> Sources {
  Sources { fleet_folder, fleet_file, units }
}

// Returns fleet.csv as the batch read it, and the unit's load and weather files as they are now.
pub fn Sources.first_look(self, id: Str) -> List<Snapshot> {
  claim any Sources.load_and_weather(_, asked) returned files {
    asked == id and result == [@fleet_file] + files
  }

  [@fleet_file] + @load_and_weather(id)
}

// Notes that the unit's first piece has started, just after this look at its files.
pub fn Sources.begin(edit self, id: Str, take first_look: List<Snapshot>) {
  @rests_on[id] = first_look
}

// Returns the name of the first of the unit's files that isn't as it was, or is new.
pub fn Sources.first_changed(self, id: Str) -> Text? {
  // The files are found and looked at afresh, and what's seen is compared with all that was noted.
  claim any Snapshot.of_file returned fleet_file {
    fleet_file.name == "fleet.csv".bytes
      and any Sources.load_and_weather(_, asked) returned files {
        asked == id and any first_difference(before, now) returned name {
          before == @rests_on[id]
            and now == [fleet_file] + files
            and result == name.map(bytes => bytes.utf8_lossy())
        }
      }
  }

  now = [Snapshot.of_file(@fleet_folder, folder.fleet_name)] + @load_and_weather(id)
  first_difference(@rests_on[id], now).map(name => name.utf8_lossy())
}

fn Sources.load_and_weather(self, id: Str) -> List<Snapshot> {
  claim any unit in @units {
    unit.id == id and any inspect_stem(_, load_stem) returned load {
      any inspect_stem(_, weather_stem) returned weather {
        load_stem == folder.load_stem(unit)
          and weather_stem == folder.weather_stem(unit)
          and result == load + weather
      }
    }
  }

  unit = @units.first_where(unit => unit.id == id) else panic("the batch runs only these units")
  load = inspect_stem(@fleet_folder, folder.load_stem(unit))
  load + inspect_stem(@fleet_folder, folder.weather_stem(unit))
}

// Returns the single file, even if it's missing, and then any folder that stands in for it, with
// the files that count there.
fn inspect_stem(fleet_folder: Path, stem: Str) -> List<Snapshot> {
  claim any Snapshot.of_file returned single {
    result.first() == single and single.name == "{stem}.csv".bytes
  }

  claim folder.find(fleet_folder, stem) called
  claim every folder.find returned found {
    if found is :subfolder(names) {
      result.size == 2 + names.size and every at, name in names { result[2 + at].name == name }
    } else {
      result.size == 1
    }
  }

  single = Snapshot.of_file(fleet_folder, folder.single_name(stem))

  // As with a file, it isn't a mistake here if the folder is out of reach.
  found = folder.find(fleet_folder, stem) catch _ { :subfolder([]) }
  :subfolder(names) = found else return [single]
  subfolder = Snapshot.of_folder(fleet_folder, stem)
  [single, subfolder] + names.map(name => Snapshot.of_file(fleet_folder, name))
}

fn first_difference(before: [Snapshot], now: [Snapshot]) -> List<u8>? {
  // Nothing has changed just if the same files are there, and each is as it was.
  claim (result is none)
    == (before.size == now.size and every at in 0..now.size { is_kept(before, now, at) })

  // What's named is at the first place where they differ.
  claim if result is some(name) {
    any at in 0..max(before.size, now.size) {
      (before.get(at)?.name == name or now.get(at)?.name == name)
        and not is_kept(before, now, at)
        and every earlier in 0..at { is_kept(before, now, earlier) }
    }
  }

  for at, was in before {
    file = now.get(at) else return was.name

    // Where the names part, the lesser is the one that came or went.
    if file.name != was.name {
      return if file.name < was.name { file.name } else { was.name }
    }

    if not was.matches(file) { return was.name }
  }

  now.get(before.size)?.name
}

spec fn is_kept(before: [Snapshot], now: [Snapshot], at: Int) -> Bool {
  before.get(at) is some(was)
    and now.get(at) is some(file)
    and was.name == file.name
    and was.matches(file)
}

// What could be seen of a file or a folder at one moment.
pub type Snapshot { name: List<u8>, seen: Seen }

// A folder's own times move with the files that it ignores, so it's only stamped if it's a link.
type Seen = file(FileState) | folder(link: Stamp?)

// A part is none if the file was missing or out of reach, which isn't a mistake here, since another
// simulator may not need it.
data FileState {
  entry: Stamp?,  // This differs from `target` if the name is a link.
  target: Stamp?,
  checksum: u64?,  // The stamps miss a write within one tick of the disk's clock.
}

data Stamp {
  version: Version,
  touched: FileTime,  // Unlike `modified`, this can't be set back.
  attributes: Attributes,
}

// A file has changed if any of these has.
data Version { device: Int, inode: Int, size: Int, modified: FileTime }

// A change to any of these touches a file without changing it.
data Attributes { mode: Int, user: Int, group: Int, hard_links: Int }

pub fn Snapshot.of_file(fleet_folder: Path, name: [u8]) -> Snapshot {
  claim result.name == name

  // The batch has to keep its pieces' time limits, however many files there are.
  _ = tasks.yield_now()
  state = FileState {
    entry: folder.metadata(fleet_folder, name, follow: false).map(found => stamp_of(found)),
    target: folder.metadata(fleet_folder, name, follow: true).map(found => stamp_of(found)),
    checksum: folder.checksum(fleet_folder, name),
  }

  Snapshot { name, seen: :file(state) }
}

fn Snapshot.of_folder(fleet_folder: Path, name: [u8]) -> Snapshot {
  entry = folder.metadata(fleet_folder, name, follow: false)
  link = if entry is some(found) and found.kind is :link { stamp_of(found) } else { none }
  Snapshot { name, seen: :folder(link) }
}

fn stamp_of(file: Metadata) -> Stamp {
  Stamp {
    version: Version {
      device: file.device,
      inode: file.inode,
      size: file.size,
      modified: file.modified,
    },
    touched: file.changed,
    attributes: Attributes {
      mode: file.mode,
      user: file.user,
      group: file.group,
      hard_links: file.links,
    },
  }
}

// True if nothing shows that the file or folder has changed since this snapshot.
fn Snapshot.matches(self, now: Snapshot) -> Bool {
  // A file that looks just the same, or is still missing, hasn't changed.
  claim if now == self { result }

  match (@seen, now.seen) {
    (:file(before), :file(after)) => is_unchanged(before.entry, after.entry)
      and is_unchanged(before.target, after.target)
      and before.checksum == after.checksum
    (:folder(before), :folder(after)) => is_unchanged(before, after)
    (:file(_), :folder(_)) | (:folder(_), :file(_)) => false
  }
}

fn is_unchanged(earlier: Stamp?, later: Stamp?) -> Bool {
  (some(before), some(after)) = (earlier, later) else return earlier == later

  // If it was touched, and not for new attributes, it may have been changed, read by a simulator
  // and put back.
  before.version == after.version
    and (before.touched == after.touched or before.attributes != after.attributes)
}

// The fleet's folder, which has fleet.csv, load/UNIT.csv and weather/STATION.csv. In place of
// either of the last two there may be a folder of files, load/UNIT or weather/STATION.
//
// A file's name is its path inside the fleet's folder, in bytes, since a recorder's needn't be
// UTF-8.
//
// The batch has to keep its pieces' time limits while it looks at any number of files, so this
// yields before each. Reading a file yields by itself.
import file_details
import io
import system { FileTime }
import tasks
import xxh
import ./fleet { Unit }

// A file that's missing or wrong. `name` is as it's shown.
pub data BadFile { name: Text, reason: Text }

pub BadFile is Shown {
  fn text(self) -> Text { "{@name}: {@reason}" }
}

pub const fleet_name = "fleet.csv"

// A stem is the name of the folder, and of the single file without its ".csv".
pub fn load_stem(unit: Unit) -> Text { "load/{unit.id}" }

pub fn weather_stem(unit: Unit) -> Text { "weather/{unit.station}" }

pub fn single_name(stem: Str) -> Text { "{stem}.csv" }

// What a stem stands for. A subfolder has the names of its files that count, in reading order.
pub type Found = single_file | subfolder(List<List<u8>>)

// Fails only if the stem is a subfolder that can't be listed.
pub fn find(folder: Path, stem: Str) -> Found {
  claim last uses_subfolder(_, asked) returned is_used
    and asked == stem
    and if is_used { files_in(folder, stem) called } else { succeeds and result is :single_file }
  claim every files_in returned names { succeeds and result == :subfolder(names) }
  claim if succeeds and result is :subfolder(names) { names.is_sorted() }

  if uses_subfolder(folder, stem) { :subfolder(files_in(folder, stem)) } else { :single_file }
}

// A single file or a folder that's out of reach is taken to be there, so that reading it says why.
fn uses_subfolder(folder: Path, stem: Str) -> Bool {
  if stem.ends_with("/.") or stem.ends_with("/..") { return false }

  // A name that's invalid is too long for anything to have it, or leads around a loop of links.
  has_single = io.exists(path_of(folder, single_name(stem))) catch e { e.reason is not :invalid }
  if has_single { return false }
  found = io.stat(path_of(folder, stem)) catch e { return e.reason is not :invalid }
  found?.kind == :folder
}

// The names of the subfolder's files that count, in the order that they're read.
fn files_in(folder: Path, stem: Str) -> List<List<u8>> {
  claim if succeeds { result.is_sorted() }

  entries = io.list_names(path_of(folder, stem)) catch e {
    fail BadFile { name: stem, reason: "{e.reason}" }
  }

  var names = List<List<u8>>()
  for entry in entries {
    _ = tasks.yield_now()
    if entry.starts_with(".") or not entry.ends_with(".csv") { continue }
    name = concat([stem, "/", system.raw_name_bytes(entry)])
    if may_be_file(path_of(folder, name)) { names.push(name) }
  }

  names.sorted()
}

// A link that can't be followed may stand for a month's records, so it isn't passed over.
fn may_be_file(path: Path) -> Bool {
  found = (io.stat(path) catch _ { none }) else return true
  found.kind == :file
}

// Reads a file, and blames it for any mistake that `parse` finds.
pub fn read<T: Owned, E: Shown>(folder: Path, name: [u8], parse: fn(Str) -> T fails E) -> T {
  text = io.read_text(path_of(folder, name)) catch e {
    fail BadFile { name: name.utf8_lossy(), reason: "{e.reason}" }
  }

  parse(text) catch e { fail BadFile { name: name.utf8_lossy(), reason: "{e}" } }
}

fn path_of(folder: Path, name: [u8]) -> Path {
  folder.inside(system.decode_file_name(name))
    else panic("a unit's names don't lead out of the folder")
}

// What could be seen of a file at one moment. A part is none if the file was missing or out of
// reach, which isn't a mistake here, since another simulator may not need it.
pub type Snapshot {
  pub readonly name: List<u8>,
  entry: Stamp?,  // This differs from `target` if the name is a link.
  target: Stamp?,
  checksum: u64?,  // The stamps miss a write within one tick of the disk's clock.
}

data Stamp {
  identity: (Int, Int),
  size: Int,
  modified: FileTime,
  touched: FileTime,  // Unlike `modified`, this can't be set back.
  attributes: [Int; 4],
}

pub fn snapshot(folder: Path, name: [u8]) -> Snapshot {
  claim result.name == name

  _ = tasks.yield_now()
  path = path_of(folder, name)
  Snapshot {
    name,
    entry: stamp(path, follow: false),
    target: stamp(path, follow: true),
    checksum: checksum(path),
  }
}

// All that these records rest on: the single file, even if it's missing, and then any folder that
// stands in for it, with the files that count there.
pub fn snapshots(folder: Path, stem: Str) -> List<Snapshot> {
  claim any snapshot returned single {
    result.first() == single and single.name == "{stem}.csv".bytes
  }

  claim find(folder, stem) called
  claim every find returned found {
    if found is :subfolder(names) {
      result.size == 2 + names.size and every at, name in names { result[2 + at].name == name }
    } else {
      result.size == 1
    }
  }

  single = snapshot(folder, single_name(stem))

  // As with a file, it isn't a mistake here if the folder is out of reach.
  found = find(folder, stem) catch _ { :subfolder([]) }
  :subfolder(names) = found else return [single]

  // A folder's own times move with the files that it ignores, so it's only stamped if it's a link.
  path = path_of(folder, stem)
  is_link = (file_details.metadata(path, follow: false) catch _ { none })?.kind == :link
  entry = if is_link { stamp(path, follow: false) } else { none }
  subfolder = Snapshot { name: stem.bytes, entry, target: none, checksum: none }
  [single, subfolder] + names.map(name => snapshot(folder, name))
}

// True if nothing shows that the file has changed since this snapshot.
pub fn Snapshot.matches(self, now: Snapshot) -> Bool {
  // A file that looks just the same, or is still missing, hasn't changed.
  claim if now == self { result }

  is_unchanged(@entry, now.entry)
    and is_unchanged(@target, now.target)
    and @checksum == now.checksum
}

fn is_unchanged(earlier: Stamp?, later: Stamp?) -> Bool {
  (some(before), some(after)) = (earlier, later) else return earlier == later

  // A new mode, owner or hard link touches a file without changing it. If it was touched for no
  // such reason, it may have been changed, read by a simulator and put back.
  (before.identity, before.size, before.modified) == (after.identity, after.size, after.modified)
    and (before.touched == after.touched or before.attributes != after.attributes)
}

fn stamp(path: Path, follow: Bool) -> Stamp? {
  file = try (file_details.metadata(path, follow) catch _ { none })
  Stamp {
    identity: (file.device, file.inode),
    size: file.size,
    modified: file.modified,
    touched: file.changed,
    attributes: [file.mode, file.user, file.group, file.links],
  }
}

// It doesn't open a named pipe, which would wait, and take the simulator's input.
fn checksum(path: Path) -> u64? {
  var hash = xxh.Xxh64.new()
  file_details.open_regular_file(path).read_with(chunk => hash.add(chunk)) catch _ { return none }
  hash.digest()
}

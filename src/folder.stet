// The fleet's folder, which has fleet.csv, load/UNIT.csv and weather/STATION.csv. In place of
// either of the last two there may be a folder of files, load/UNIT or weather/STATION.
//
// A file's name is its path inside the fleet's folder, in bytes, since a recorder's needn't be
// UTF-8.
//
// This is the only module that touches files. The batch has to keep its pieces' time limits while
// it looks at any number of them, so a listing yields before each. Reading a file yields by itself.
import file_details
import io
import system
import tasks
import unix { Metadata }
import xxh
import ./fleet { Unit }

// A file that's missing or wrong. `name` is as it's shown.
pub data BadFile { name: Text, reason: Text }

pub BadFile is Shown {
  fn text(self) -> Text { "{@name}: {@reason}" }
}

pub const fleet_name = "fleet.csv"

// A stem is the name of the folder, and of the single file without its ".csv".
pub fn load_stem(unit: Unit) -> Text { "load/{unit.id}" }

pub fn weather_stem(unit: Unit) -> Text { "weather/{unit.station}" }

pub fn single_name(stem: Str) -> Text { "{stem}.csv" }

// What a stem stands for. A subfolder has the names of its files that count, in reading order.
pub type Found = single_file | subfolder(List<List<u8>>)

// Fails only if the stem is a subfolder that can't be listed.
pub fn find(folder: Path, stem: Str) -> Found {
  claim last uses_subfolder(_, asked) returned is_used
    and asked == stem
    and if is_used { files_in(folder, stem) called } else { succeeds and result is :single_file }
  claim every files_in returned names { succeeds and result == :subfolder(names) }
  claim if succeeds and result is :subfolder(names) { names.is_sorted() }

  if uses_subfolder(folder, stem) { :subfolder(files_in(folder, stem)) } else { :single_file }
}

// A single file or a folder that's out of reach is taken to be there, so that reading it says why.
fn uses_subfolder(folder: Path, stem: Str) -> Bool {
  if stem.ends_with("/.") or stem.ends_with("/..") { return false }

  // A name that's invalid is too long for anything to have it, or leads around a loop of links.
  has_single = io.exists(path_of(folder, single_name(stem))) catch e { e.reason is not :invalid }
  if has_single { return false }
  found = io.stat(path_of(folder, stem)) catch e { return e.reason is not :invalid }
  found?.kind == :folder
}

// The names of the subfolder's files that count, in the order that they're read.
fn files_in(folder: Path, stem: Str) -> List<List<u8>> {
  claim if succeeds { result.is_sorted() }

  entries = io.list_names(path_of(folder, stem)) catch e {
    fail BadFile { name: stem, reason: "{e.reason}" }
  }

  var names = List<List<u8>>()
  for entry in entries {
    _ = tasks.yield_now()
    if entry.starts_with(".") or not entry.ends_with(".csv") { continue }
    name = concat([stem, "/", system.raw_name_bytes(entry)])
    if may_be_file(path_of(folder, name)) { names.push(name) }
  }

  names.sorted()
}

// A link that can't be followed may stand for a month's records, so it isn't passed over.
fn may_be_file(path: Path) -> Bool {
  found = (io.stat(path) catch _ { none }) else return true
  found.kind == :file
}

// Reads a file, and blames it for any mistake that `parse` finds.
pub fn read<T: Owned, E: Shown>(folder: Path, name: [u8], parse: fn(Str) -> T fails E) -> T {
  text = io.read_text(path_of(folder, name)) catch e {
    fail BadFile { name: name.utf8_lossy(), reason: "{e.reason}" }
  }

  parse(text) catch e { fail BadFile { name: name.utf8_lossy(), reason: "{e}" } }
}

// Returns none if the file is missing or out of reach.
pub fn metadata(folder: Path, name: [u8], follow: Bool) -> Metadata? {
  file_details.metadata(path_of(folder, name), follow) catch _ { none }
}

// Returns none if the file can't be read. It doesn't open a named pipe, which would wait, and take
// the simulator's input.
pub fn checksum(folder: Path, name: [u8]) -> u64? {
  var hash = xxh.Xxh64.new()
  path = path_of(folder, name)
  file_details.open_regular_file(path).read_with(chunk => hash.add(chunk)) catch _ { return none }
  hash.digest()
}

fn path_of(folder: Path, name: [u8]) -> Path {
  folder.inside(system.decode_file_name(name))
    else panic("a unit's names don't lead out of the folder")
}

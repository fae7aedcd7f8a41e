// The fleet's folder, which has fleet.csv, load/UNIT.csv and weather/STATION.csv.
import file_details
import io
import system { FileTime }
import xxh
import ./fleet { Unit }
import ./gaps { FillLimit }
import ./records { Rows, Series }
import ./thermal { Model }

// A file that's missing or wrong. `name` is its path inside the folder.
pub data BadFile { name: Text, reason: Text }

pub BadFile is Shown {
  fn text(self) -> Text { "{@name}: {@reason}" }
}

pub const fleet_name = "fleet.csv"

pub fn load_name(unit: Unit) -> Text { "load/{unit.id}.csv" }

pub fn weather_name(unit: Unit) -> Text { "weather/{unit.station}.csv" }

pub fn read_units(folder: Path) -> List<Unit> {
  claim if succeeds { fleet.has_distinct_ids(result) }

  read(folder, fleet_name, text => fleet.parse(text))
}

pub fn read_model(folder: Path, id: Str, fill_gaps: FillLimit?) -> Model {
  // The model is never given a code for "no reading" as a load or a temperature.
  spec usual = [-99.0, -99.9, -999.0, -9999.0]
  claim if succeeds {
    result.load.has_none_of(if result.unit.load_codes is some(own) { own.values } else { usual })
      and result.weather.has_none_of(usual)
  }

  units = read_units(folder)
  unit = units.first_where(unit => unit.id == id)
    else fail BadFile { name: fleet_name, reason: "{id} isn't listed" }
  Model { unit, load: read_load(folder, unit), weather: read_weather(folder, unit), fill_gaps }
}

pub fn read_load(folder: Path, unit: Unit) -> Series {
  var rows = Rows.new()
  read(folder, load_name(unit), text => rows.add_load(text))
  rows.into_series(unit.load_codes)
}

pub fn read_weather(folder: Path, unit: Unit) -> Series {
  var rows = Rows.new()
  read(folder, weather_name(unit), text => rows.add_weather(text))
  rows.into_series()
}

fn read<T: Owned, E: Shown>(folder: Path, name: Str, parse: fn(Str) -> T fails E) -> T {
  text = io.read_text(path_of(folder, name)) catch e { fail BadFile { name, reason: "{e.reason}" } }
  parse(text) catch e { fail BadFile { name, reason: "{e}" } }
}

fn path_of(folder: Path, name: Str) -> Path {
  folder.inside(system.decode_file_name(name.bytes))
    else panic("a unit's names don't lead out of the folder")
}

// What could be seen of a file at one moment. A part is none if the file was missing or out of
// reach, which isn't a mistake here, since another simulator may not need it.
pub type Snapshot {
  pub readonly name: Text,
  entry: Stamp?,  // This differs from `target` if the name is a link.
  target: Stamp?,
  checksum: u64?,  // The stamps miss a write within one tick of the disk's clock.
}

data Stamp {
  identity: (Int, Int),
  size: Int,
  modified: FileTime,
  touched: FileTime,  // Unlike `modified`, this can't be set back.
  attributes: [Int; 4],
}

pub fn snapshot(folder: Path, name: Str) -> Snapshot {
  claim result.name == name

  path = path_of(folder, name)
  Snapshot {
    name,
    entry: stamp(path, follow: false),
    target: stamp(path, follow: true),
    checksum: checksum(path),
  }
}

// True if nothing shows that the file has changed since this snapshot.
pub fn Snapshot.matches(self, now: Snapshot) -> Bool {
  // A file that looks just the same, or is still missing, hasn't changed.
  claim if now == self { result }

  is_unchanged(@entry, now.entry)
    and is_unchanged(@target, now.target)
    and @checksum == now.checksum
}

fn is_unchanged(earlier: Stamp?, later: Stamp?) -> Bool {
  (some(before), some(after)) = (earlier, later) else return earlier == later

  // A new mode, owner or hard link touches a file without changing it. If it was touched for no
  // such reason, it may have been changed, read by a simulator and put back.
  (before.identity, before.size, before.modified) == (after.identity, after.size, after.modified)
    and (before.touched == after.touched or before.attributes != after.attributes)
}

fn stamp(path: Path, follow: Bool) -> Stamp? {
  file = try (file_details.metadata(path, follow) catch _ { none })
  Stamp {
    identity: (file.device, file.inode),
    size: file.size,
    modified: file.modified,
    touched: file.changed,
    attributes: [file.mode, file.user, file.group, file.links],
  }
}

// It doesn't open a named pipe, which would wait, and take the simulator's input.
fn checksum(path: Path) -> u64? {
  var hash = xxh.Xxh64.new()
  file_details.open_regular_file(path).read_with(chunk => hash.add(chunk)) catch _ { return none }
  hash.digest()
}

// The fleet's folder, which has fleet.csv, load/UNIT.csv and weather/STATION.csv.
import io
import system
import ./fleet { Unit }
import ./records
import ./thermal { Model }

// A file that's missing or wrong. `name` is its path inside the folder.
pub data BadFile { name: Text, reason: Text }

pub BadFile is Shown {
  fn text(self) -> Text { "{@name}: {@reason}" }
}

pub fn read_units(folder: Path) -> List<Unit> {
  claim if succeeds { fleet.has_distinct_ids(result) }

  read(folder, "fleet.csv", text => fleet.parse(text))
}

pub fn read_model(folder: Path, id: Str) -> Model {
  // The model is never given a code for "no reading" as a load or a temperature.
  spec usual = [-99.0, -99.9, -999.0, -9999.0]
  claim if succeeds {
    result.load.has_none_of(if result.unit.load_codes is some(own) { own.values } else { usual })
      and result.weather.has_none_of(usual)
  }

  units = read_units(folder)
  unit = units.first_where(unit => unit.id == id)
    else fail BadFile { name: "fleet.csv", reason: "{id} isn't listed" }
  load = read(folder, "load/{unit.id}.csv", text => records.parse_load(text, unit.load_codes))
  weather = read(folder, "weather/{unit.station}.csv", text => records.parse_weather(text))
  Model { unit, load, weather }
}

fn read<T: Owned, E: Shown>(folder: Path, name: Str, parse: fn(Str) -> T fails E) -> T {
  path = folder.inside(system.decode_file_name(name.bytes))
    else panic("a unit's names don't lead out of the folder")
  text = io.read_text(path) catch e { fail BadFile { name, reason: "{e.reason}" } }
  parse(text) catch e { fail BadFile { name, reason: "{e}" } }
}

// Reads the fleet's units, and each one's load and weather, from the fleet's folder.
import ./fleet { Unit }
import ./folder { BadFile }
import ./gaps { FillLimit }
import ./record_rows { Rows }
import ./records { Series }
import ./thermal { Model }

// `name` is that of the single file or the folder that the readings came from.
pub data Recorded { name: Text, series: Series }

pub fn read_units(fleet_folder: Path) -> List<Unit> {
  claim if succeeds { fleet.has_distinct_ids(result) }

  folder.read(fleet_folder, folder.fleet_name, text => fleet.parse(text))
}

pub fn read_model(fleet_folder: Path, id: Str, fill_gaps: FillLimit?) -> Model {
  // The model is never given a code for "no reading" as a load or a temperature.
  spec usual = [-99.0, -99.9, -999.0, -9999.0]
  claim if succeeds {
    result.load.has_none_of(if result.unit.load_codes is some(own) { own.values } else { usual })
      and result.weather.has_none_of(usual)
  }

  units = read_units(fleet_folder)
  unit = units.first_where(unit => unit.id == id)
    else fail BadFile { name: folder.fleet_name, reason: "{id} isn't listed" }
  load = read_load(fleet_folder, unit).series
  Model { unit, load, weather: read_weather(fleet_folder, unit).series, fill_gaps }
}

pub fn read_load(fleet_folder: Path, unit: Unit) -> Recorded {
  var rows = Rows.new()
  name = read_each(fleet_folder, folder.load_stem(unit), text => rows.add_load(text))
  Recorded { name, series: rows.into_series(unit.load_codes) }
}

pub fn read_weather(fleet_folder: Path, unit: Unit) -> Recorded {
  var rows = Rows.new()
  name = read_each(fleet_folder, folder.weather_stem(unit), text => rows.add_weather(text))
  Recorded { name, series: rows.into_series() }
}

// Passes on the single file, or else each of the folder's, and returns the name that they go by.
fn read_each<E: Shown>(fleet_folder: Path, stem: Str, add: fn(Str) fails E) -> Text {
  // No file is left out, read twice or read out of turn.
  claim before folder.read(_, name, _) {
    if last folder.find returned :subfolder(names) {
      names.get(folder.read.calls.size) == name
    } else {
      name == "{stem}.csv".bytes
    }
  }

  claim if succeeds {
    folder.read.calls.size
      == if last folder.find returned :subfolder(names) { names.size } else { 1 }
  }

  match folder.find(fleet_folder, stem) {
    :single_file => {
      single = folder.single_name(stem)
      folder.read(fleet_folder, single, add)
      single
    }
    :subfolder(names) => {
      for name in names { folder.read(fleet_folder, name, add) }
      stem
    }
  }
}

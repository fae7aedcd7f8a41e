// The output of `gaps`: every gap in the fleet's records, and every file that can't be read.
import unicode
import ./fleet { Unit }
import ./folder { BadFile }
import ./gaps { Gap }
import ./inputs { Recorded }
import ./spans { Span }

pub type Finding = gap(name: Text, Gap) | bad_file(BadFile)

const heading: List<Text> = ["file", "fill needed", "gap"]

// Returns what's wrong with the units' files, in the order that it's listed, and each thing once.
pub fn survey(fleet_folder: Path, units: [Unit], year: Span) -> List<Finding> {
  var findings = Set<Finding>(), seen_weather = Set<(Text, Int)>()
  for unit in units {
    findings.extend(in_records(unit, year, () => inputs.read_load(fleet_folder, unit)))

    // Units at one station have the same gaps in their weather, if their readings last as long.
    if not seen_weather.add((unit.station, unit.reading_minutes)) { continue }
    findings.extend(in_records(unit, year, () => inputs.read_weather(fleet_folder, unit)))
  }

  findings.keys().sorted_by(finding => finding.place())
}

fn in_records(unit: Unit, year: Span, read: fn() -> Recorded fails BadFile) -> List<Finding> {
  Recorded { name, series } = read() catch e { return [:bad_file(e)] }
  gaps.find(series, unit.reading_minutes, year).map(gap => Finding.gap(name, gap))
}

// Rows go by the name that's shown, then by start, then by the fill that's needed. A bad file has
// just one.
fn Finding.place(self) -> (Str, Int, Int) {
  match self {
    :gap(name, gap) => (name, gap.span.from, gap.fill_needed else Int.max_value())
    :bad_file(file) => (file.name, 0, 0)
  }
}

pub fn write(findings: [Finding]) -> Text {
  if findings.is_empty() { return "No gaps.\n" }
  unicode.format_table([heading] + findings.map(finding => finding.row()), [:left, :right])
}

fn Finding.row(self) -> List<Text> {
  match self {
    :gap(name, Gap { span, fill_needed: some(minutes) }) => [name, "{minutes}", "{span}"]
    :gap(name, Gap { span, fill_needed: none }) => [name, "never", "{span}"]
    :bad_file(file) => [file.name, "never", file.reason]
  }
}

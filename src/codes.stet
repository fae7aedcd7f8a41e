// The values that recorders write for "no reading".

pub const usual_codes: List<F64> = [-99.0, -99.9, -999.0, -9999.0]

// The codes of a recorder that doesn't use those.
pub data Codes { values: List<F64> }

pub Codes is Shown {
  fn text(self) -> Text {
    if @values.is_empty() { "none" } else { @values.map(value => "{value}").join(" ") }
  }
}

pub Codes is FromText {
  misfit = "must be numbers with spaces between them, or none"

  fn read(text: Str) -> Codes? {
    var values = List<F64>()
    if text == "none" { return Codes { values } }
    for word in text.split(' ') {
      if not word.is_empty() { values.push(try word.to_float()) }
    }

    if values.is_empty() { none } else { Codes { values } }
  }
}

// The batch's output: each unit's loss of life, and then the pieces that were split or failed.
import unicode
import ./chain { Chain }
import ./thermal { Loss }

type Row = List<Text>
type Hours = Decimal(3)
type Percent = Decimal(4)

const normal_life_hours = 180_000  // This is the figure that IEEE C57.91 uses.

const loss_alignments: List<unicode.Align> = [:left, :right, :right, :right]
const piece_heading: Row = ["unit", "piece", "what happened"]
const no_trouble = "No piece was split or failed.\n"

pub fn write(chains: Map<Text, Chain>, is_filling: Bool) -> Text {
  // The report is the two tables, with every one of their rows, and nothing else.
  spec loss_table = unicode.format_table(
    [loss_heading(is_filling)] + loss_rows(chains, is_filling),
    loss_alignments,
  )
  claim if piece_rows(chains).is_empty() {
    result == loss_table + "\n" + no_trouble
  } else {
    result == loss_table + "\n" + unicode.format_table([piece_heading] + piece_rows(chains), [])
  }

  losses = unicode.format_table(
    [loss_heading(is_filling)] + loss_rows(chains, is_filling),
    loss_alignments,
  )
  pieces = piece_rows(chains)
  if pieces.is_empty() { return losses + "\n" + no_trouble }
  losses + "\n" + unicode.format_table([piece_heading] + pieces, [])
}

fn loss_heading(is_filling: Bool) -> Row {
  heading: Row = ["unit", "hours lost", "% of life"]
  if is_filling { heading + ["minutes filled"] } else { heading }
}

fn loss_rows(chains: Map<Text, Chain>, is_filling: Bool) -> List<Row> {
  // Each unit has one row, in the fleet's order, with its own total.
  claim result.size == chains.size
  claim every at, unit in chains.keys() { shows_loss(result[at], unit, chains[unit], is_filling) }

  chains.map((unit, chain) => loss_row(unit, chain, is_filling))
}

fn loss_row(unit: Str, chain: Chain, is_filling: Bool) -> Row {
  claim shows_loss(result, unit, chain, is_filling)

  // The row of a unit with a failed piece has no number in it.
  claim if chain.failure is not none { result.size == 2 and result[1] == "incomplete" }

  total = chain.total() else return [unit, "incomplete"]
  row: Row = [unit, "{hours(total)}", "{percent_of_life(total)}"]
  if is_filling { row + ["{chain.filled_minutes()}"] } else { row }
}

spec fn shows_loss(row: Row, unit: Str, chain: Chain, is_filling: Bool) -> Bool {
  if chain.total() is some(total) {
    if is_filling {
      row == [unit, "{hours(total)}", "{percent_of_life(total)}", "{chain.filled_minutes()}"]
    } else {
      row == [unit, "{hours(total)}", "{percent_of_life(total)}"]
    }
  } else {
    row == [unit, "incomplete"]
  }
}

fn piece_rows(chains: Map<Text, Chain>) -> List<Row> {
  // Every piece that was split or failed has a row, and there are no other rows.
  claim every unit, chain in chains {
    every span in chain.split { result.has([unit, "{span}", "split: ran too long"]) }
  }

  claim every unit, chain in chains {
    if chain.failure is some(reason) {
      result.has([unit, "{chain.remaining[0]}", "failed: {reason}"])
    }
  }

  claim result.size
    == chains.values().sum(chain => chain.split.size + if chain.failure is none { 0 } else { 1 })

  var rows = List<Row>()
  for unit, chain in chains {
    for span in chain.split { rows.push([unit, "{span}", "split: ran too long"]) }
    if chain.failure is some(reason) {
      rows.push([unit, "{chain.remaining[0]}", "failed: {reason}"])
    }
  }

  rows
}

fn hours(loss: Loss) -> Hours {
  // It's the nearest thousandth of an hour, which is 60,000 millionths of a minute.
  claim 2 * (result.units * 60_000 - loss.units).abs() <= 60_000
  claim never panics

  Hours.from_ratio(loss.units, Loss(60).units, :half_even)
    else panic("there are fewer hours than minutes")
}

fn percent_of_life(loss: Loss) -> Percent {
  // It's the nearest millionth of a life, and a life is 10,800,000 minutes.
  claim 2 * (result.units * 10_800_000 - loss.units).abs() <= 10_800_000
  claim never panics

  Percent.from_ratio(loss.units, Loss(normal_life_hours * 60 / 100).units, :half_even)
    else panic("one percent is more than a minute")
}

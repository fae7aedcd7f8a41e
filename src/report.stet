// The batch's output: each unit's loss of life, and then the pieces that were split or failed.
import unicode
import ./chain { Chain }
import ./thermal { Loss }

type Hours = Decimal(3)
type Percent = Decimal(4)

const normal_life_hours = 180_000  // This is the figure that IEEE C57.91 uses.

pub fn write(chains: Map<Text, Chain>) -> Text {
  var losses: List<List<Text>> = [["unit", "hours lost", "% of life"]]
  var pieces: List<List<Text>> = [["unit", "piece", "what happened"]]
  for unit, chain in chains {
    losses.push(loss_row(unit, chain))
    for span in chain.split { pieces.push([unit, "{span}", "split: ran too long"]) }
    if chain.failure is some(reason) {
      pieces.push([unit, "{chain.remaining[0]}", "failed: {reason}"])
    }
  }

  trouble = if pieces.size > 1 {
    unicode.format_table(pieces, [])
  } else {
    "No piece was split or failed.\n"
  }

  unicode.format_table(losses, [:left, :right, :right]) + "\n" + trouble
}

fn loss_row(unit: Str, chain: Chain) -> List<Text> {
  // The row of a unit with a failed piece has no number in it.
  claim if chain.failure is not none { result.size == 2 and result[1] == "incomplete" }

  total = chain.total() else return [unit, "incomplete"]
  [unit, "{hours(total)}", "{percent_of_life(total)}"]
}

fn hours(loss: Loss) -> Hours {
  Hours.from_ratio(loss.units, Loss(60).units, :half_even)
    else panic("there are fewer hours than minutes")
}

fn percent_of_life(loss: Loss) -> Percent {
  Percent.from_ratio(loss.units, Loss(normal_life_hours * 60 / 100).units, :half_even)
    else panic("one percent is more than a minute")
}

// Runs the fleet: each transformer's pieces in order, and several transformers side by side.
import ./chain { Chain, Outcome }
import ./protocol { Piece }
import ./spans { Minute, Span }

pub data Job { unit: Text, piece: Piece }
pub data Ended { job: Job, outcome: Outcome }

pub port Simulators {
  // A job that can't be started is reported by `wait`, as any other failure is.
  start(job: Job) within forever -> started

  // Waits until one of the started jobs has ended, and its process is gone.
  wait() within forever -> ended(Ended)
}

pub type Slots = Int where it >= 1, "must be at least 1"

// The batch's own task was canceled, so there's no result.
pub data Interrupted {}

// True of the year's first piece, and of one whose predecessor has been seen to finish with the
// temperatures that it starts from.
spec fn may_start(unit: Str, piece: Piece, first_minute: Minute) -> Bool {
  (piece.span.from == first_minute and piece.start is none)
    or any Simulators.wait returned :ended(earlier) {
      earlier.job.unit == unit
        and earlier.job.piece.span.to == piece.span.from
        and earlier.outcome is :finished(reported)
        and piece.start == reported.end
    }
}

// Returns each unit's chain, in the order of `units`, once all have finished or failed.
pub fn run(units: Set<Text>, quarters: [Span], slots: Slots) -> Map<Text, Chain> {
  require spans.is_unbroken(quarters)

  claim before Simulators.start(job) { may_start(job.unit, job.piece, quarters[0].from) }
  claim if succeeds { result.keys() == units.keys() }
  claim if succeeds {
    every _, chain in result {
      chain.next_piece() is none
        and chain.year.from == quarters[0].from
        and chain.year.to == quarters[quarters.size - 1].to
    }
  }

  order = units.keys()
  var chains = Map<Text, Chain>(), busy_slots = 0
  while chains.size < order.size or busy_slots > 0 {
    invariant chains.size <= order.size and chains.keys() == order[..chains.size]
    invariant busy_slots == chains.values().count(chain => chain.next_piece() is not none)
    invariant every _, chain in chains {
      chain.year.from == quarters[0].from and chain.year.to == quarters[quarters.size - 1].to
    }

    invariant every unit, chain in chains {
      if chain.next_piece() is some(piece) { may_start(unit, piece, quarters[0].from) }
    }

    // A unit keeps its slot until its year is over, so it never has two pieces running.
    unit = if chains.size < order.size and busy_slots < slots {
      unit = order[chains.size]
      chains[unit] = Chain.new(quarters)
      busy_slots += 1
      unit
    } else {
      record_next_end(edit chains)
    }

    if chains[unit].next_piece() is some(piece) {
      :started = Simulators.start(Job { unit, piece }) else fail Interrupted {}
    } else {
      busy_slots -= 1
    }
  }

  chains
}

// Waits for a piece to end, records how it did, and returns its unit.
fn record_next_end(edit chains: Map<Text, Chain>) -> Text {
  :ended(Ended { job, outcome }) = Simulators.wait() else fail Interrupted {}
  edit chain = chains.get(job.unit) else panic("only a unit that was started can end")
  if chain.next_piece() != job.piece { panic("only a unit's current piece can end") }
  chain.record(outcome)
  job.unit
}

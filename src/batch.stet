// Runs the fleet: each transformer's pieces in order, and several transformers side by side.
import ./chain {
  Attempt, Chain, Outcome, filled_in, finished_pieces, has_failed, may_follow, next_piece_is_due,
  reported_loss, total_equals_one_run,
}
import ./protocol { Piece }
import ./spans { Minute, Span }
import ./thermal { Model }

pub data Job { unit: Text, piece: Piece }
pub data Ended { job: Job, outcome: Outcome }

pub port Simulators {
  // A job that can't be started is reported by `wait`, as any other failure is.
  start(job: Job) within forever -> started

  // Waits until one of the started jobs has ended, and its process is gone.
  wait() within forever -> ended(Ended)
}

pub type Slots = Int where it >= 1, "must be at least 1"

// The batch's own task was canceled, so there's no result.
pub data Interrupted {}

// True of the year's first piece, and of one whose predecessor has been seen to finish with the
// temperatures that it starts from.
spec fn may_start(unit: Str, piece: Piece, first_minute: Minute) -> Bool {
  (piece.span.from == first_minute and piece.start is none)
    or any Simulators.wait returned :ended(earlier) {
      earlier.job.unit == unit
        and earlier.job.piece.span.to == piece.span.from
        and earlier.outcome is :finished(run)
        and piece.start == run.end
    }
}

// What the simulators have reported of this unit so far, in order.
spec fn reported(unit: Str) -> [Attempt] {
  Simulators.wait.calls.filter_map(call => {
    if call.result is some(:ended(Ended { job, outcome })) and job.unit == unit {
      Attempt { piece: job.piece, outcome }
    } else {
      none
    }
  })
}

// The pieces of this unit that have been started so far, in order.
spec fn started(unit: Str) -> [Piece] {
  Simulators.start.calls.filter_map(call => {
    if call.args.job.unit == unit { call.args.job.piece } else { none }
  })
}

spec fn ended(unit: Str) -> [Piece] { reported(unit).map(attempt => attempt.piece) }

spec fn running_count() -> Int { Simulators.start.calls.size - Simulators.wait.calls.size }

spec fn failures_are_kept(chains: Map<Text, Chain>) -> Bool {
  every Simulators.wait returned answer {
    if answer is :ended(Ended { job, outcome: :failed(_) }) {
      chains.get(job.unit) is some(chain) and chain.failure is not none and chain.total() is none
    }
  }
}

// True if each result that was reported for this unit is what the model gives for that piece.
spec fn was_simulated_by(model: Model, unit: Str) -> Bool {
  every done in finished_pieces(reported(unit)) {
    model.run(done.piece.span, done.piece.start) returns done.run
  }
}

// Returns each unit's chain, in the order of `units`, once all have finished or failed.
pub fn run(units: Set<Text>, quarters: [Span], slots: Slots) -> Map<Text, Chain> {
  require spans.is_unbroken(quarters)

  claim before Simulators.start(job) { may_start(job.unit, job.piece, quarters[0].from) }

  // A unit runs one piece at a time, each following from the last outcome, and stops at a failure.
  claim before Simulators.start(job) { started(job.unit) == ended(job.unit) }
  claim before Simulators.start(job) {
    may_follow(quarters[0].from, reported(job.unit), job.piece.span, job.piece.start)
  }

  claim before Simulators.start(job) { not has_failed(reported(job.unit)) }

  // No piece is started twice, even from other temperatures.
  claim before Simulators.start(job) {
    every earlier in started(job.unit) { earlier.span != job.piece.span }
  }

  // At most `slots` pieces run at once. It never waits with none running, or returns with any.
  claim before Simulators.start(_) { running_count() < slots }
  claim before Simulators.wait { running_count() > 0 }
  claim if succeeds {
    every unit: Text { started(unit) == ended(unit) }
  }

  // Units run side by side: it never waits while it has a free slot and a unit that hasn't begun.
  claim before Simulators.wait {
    running_count() == slots or every unit in units { not started(unit).is_empty() }
  }

  // Every unit's whole year is dealt with.
  claim if succeeds { result.keys() == units.keys() }
  claim if succeeds {
    every _, chain in result {
      chain.next_piece() is none
        and chain.year.from == quarters[0].from
        and chain.year.to == quarters[quarters.size - 1].to
    }
  }

  // Each outcome is recorded once, against its own unit and piece, and nothing else is.
  claim if succeeds {
    every unit, chain in result { chain.attempts == reported(unit) }
  }

  // A process that failed leaves its unit with no total.
  claim if succeeds { failures_are_kept(result) }

  // A unit's total and its filled minutes are the sums of what was reported for it, and only its
  // own trouble can take them away.
  claim if succeeds {
    every unit, chain in result {
      if chain.total() is some(total) {
        total.units == reported_loss(reported(unit))
          and filled_in(chain.finished) == filled_in(finished_pieces(reported(unit)))
      } else {
        has_failed(reported(unit))
      }
    }
  }

  // If those results are the model's, the total and the filled minutes are one unbroken run's.
  claim if succeeds {
    every unit, chain in result {
      every model: Model {
        if was_simulated_by(model, unit) and chain.total() is some(total) {
          model.run(chain.year, none).loss == total
            and model.run(chain.year, none).filled_minutes == filled_in(chain.finished)
        }
      }
    }
  }

  // Only an interruption ends it early.
  claim if fails {
    any Simulators.start returned answer { answer is not :started }
      or any Simulators.wait returned answer { answer is not :ended(_) }
  }

  order = units.keys()
  var chains = Map<Text, Chain>(), busy_slots = 0
  while chains.size < order.size or busy_slots > 0 {
    invariant chains.size <= order.size and chains.keys() == order[..chains.size]
    invariant busy_slots == chains.values().count(chain => chain.next_piece() is not none)
    invariant every _, chain in chains {
      chain.year.from == quarters[0].from and chain.year.to == quarters[quarters.size - 1].to
    }

    invariant every unit, chain in chains {
      if chain.next_piece() is some(piece) { may_start(unit, piece, quarters[0].from) }
    }

    invariant every unit: Text {
      if chains.get(unit) is some(chain) {
        chain.attempts == reported(unit)
      } else {
        reported(unit).is_empty()
      }
    }

    invariant failures_are_kept(chains)
    invariant busy_slots == running_count() and busy_slots <= slots
    invariant every unit: Text {
      if chains.get(unit) is some(chain) and chain.next_piece() is some(piece) {
        started(unit) == ended(unit) + [piece]
      } else {
        started(unit) == ended(unit)
      }
    }

    // A unit keeps its slot until its year is over, so it never has two pieces running.
    unit = if chains.size < order.size and busy_slots < slots {
      unit = order[chains.size]
      chains[unit] = Chain.new(quarters)
      busy_slots += 1
      unit
    } else {
      record_next_end(edit chains)
    }

    if chains[unit].next_piece() is some(piece) {
      prove chains[unit].attempts == reported(unit) and chains[unit].year.from == quarters[0].from
      prove started(unit) == ended(unit)
      proof next_piece_is_due(chains[unit], piece)
      :started = Simulators.start(Job { unit, piece }) else fail Interrupted {}
    } else {
      busy_slots -= 1
    }
  }

  prove every unit, chain in chains {
    every model: Model {
      if was_simulated_by(model, unit) and chain.total() is some(total) {
        model.run(chain.year, none).loss == total
          and model.run(chain.year, none).filled_minutes == filled_in(chain.finished)
      }
    }
  } by {
    total_equals_one_run(chain, model)
  }

  chains
}

// Waits for a piece to end, records how it did, and returns its unit.
fn record_next_end(edit chains: Map<Text, Chain>) -> Text {
  :ended(Ended { job, outcome }) = Simulators.wait() else fail Interrupted {}
  edit chain = chains.get(job.unit) else panic("only a unit that was started can end")
  if chain.next_piece() != job.piece { panic("only a unit's current piece can end") }
  chain.record(outcome)
  job.unit
}

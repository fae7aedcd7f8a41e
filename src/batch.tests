import ./thermal { Run, Temperatures }

type Fate = finish | be_slow | crash
type FewSlots = Int where 1 <= it <= 4

// Which of the running jobs ends next, and how.
data Turn { pick: u8, fate: Fate }

const quarters: List<Span> = [
  Span { from: 0, to: 9 },
  Span { from: 9, to: 11 },
  Span { from: 11, to: 16 },
  Span { from: 16, to: 24 },
]

const units: Set<Text> = Set.of(["a", "b", "c"])

// Once its turns are used up, it lets the oldest job finish.
type FakeSimulators { turns: List<Turn> = [], running: List<Job> = [], most_running: Size = 0 }

FakeSimulators is Simulators {
  fn start(edit self, job: Job) -> Simulators.start {
    if @running.any(other => other.unit == job.unit) { panic("a unit has two pieces running") }
    @running.push(job)
    @most_running = max(@most_running, @running.size)
    :started
  }

  fn wait(edit self) -> Simulators.wait {
    turn = @turns.pop() else Turn { pick: 0, fate: :finish }
    job = @running.remove(turn.pick % @running.size)
    outcome: Outcome = match turn.fate {
      :finish => :finished(warm_up(job))
      :be_slow => :too_slow
      :crash => :failed("crashed")
    }

    :ended(Ended { job, outcome })
  }
}

// The oil gains a degree each minute, and each minute costs as much as the oil is warm. So only
// pieces that cover every minute once, and pass their temperatures on, come to 1 + 2 + ... + 24.
fn warm_up(job: Job) -> Run {
  var oil_c: thermal.Celsius = job.piece.start?.oil_c else 0, loss: thermal.Loss = 0
  for _ in job.piece.span.from..job.piece.span.to {
    oil_c += 1
    loss += oil_c
  }

  Run { end: Temperatures { oil_c, winding_c: thermal.Millionths(job.unit[0]) }, loss }
}

fn ends_of(unit: Str) -> List<Ended> {
  Simulators.wait.calls.filter_map(call => {
    if call.result is some(:ended(ended)) and ended.job.unit == unit { ended } else { none }
  })
}

with Simulators = FakeSimulators {}

test "no piece starts until its predecessor has finished" (turns: List<Turn>, slots: FewSlots) {
  Simulators.turns = turns
  _ = run(units, quarters, slots)

  expect before Simulators.start(job) {
    if job.piece.span.from == 0 {
      job.piece.start is none
    } else {
      any Simulators.wait returned :ended(earlier) {
        earlier.job.unit == job.unit
          and earlier.job.piece.span.to == job.piece.span.from
          and earlier.outcome is :finished(reported)
          and job.piece.start == reported.end
      }
    }
  }
}

test "a unit has the whole year's loss, unless one of its own pieces failed" (
  turns: List<Turn>,
  slots: FewSlots,
) {
  Simulators.turns = turns
  chains = run(units, quarters, slots)
  expect chains.keys() == ["a", "b", "c"] and Simulators.running.is_empty()

  for unit, chain in chains {
    ends = ends_of(unit)
    slow = ends.filter(ended => ended.outcome is :too_slow).map(ended => ended.job.piece.span)
    has_failed =
      ends.any(ended => ended.outcome is :failed(_)) or slow.any(span => span.to - span.from == 1)
    expect chain.total() == if has_failed { none } else { 300 }
    expect (chain.failure is not none) == has_failed
    expect chain.split == slow.filter(span => span.to - span.from > 1)
  }
}

test "units run side by side, as many as there are slots" (turns: List<Turn>, slots: FewSlots) {
  Simulators.turns = turns
  _ = run(units, quarters, slots)
  expect Simulators.most_running == min(slots, 3)
}

test "an interrupted batch has no result" {
  Simulators.wait.answer_next(:canceled)
  expect run(units, quarters, 2) fails Interrupted {}
}

test "a batch that's interrupted as it starts a piece starts no more" {
  Simulators.start.answer_next(:canceled)
  expect run(units, quarters, 2) fails Interrupted {}
  expect Simulators.start.calls.size == 1
}

test "a slow piece is halved, and nothing follows a failure" {
  // The turns are used from the end.
  Simulators.turns =
    [Fate.crash, :finish, :be_slow, :finish, :be_slow].map(fate => Turn { pick: 0, fate })
  _ = run(Set.of(["a"]), quarters, 4)
  tried = Simulators.start.calls.map(call => call.args.job.piece)
  expect tried.map(piece => (piece.span.from, piece.span.to))
    == [(0, 9), (0, 4), (4, 9), (4, 6), (6, 9)]
  expect tried.map(piece => piece.start?.oil_c) == [none, none, 4, 4, 6]
}

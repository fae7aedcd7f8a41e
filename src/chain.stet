// One transformer's year, as a chain of pieces that each start where the last one ended.
import ./protocol { Piece }
import ./spans { Minute, Span }
import ./thermal { Loss, Model, Run, Temperatures }

// How a piece's process ended.
pub type Outcome = finished(Run) | too_slow | failed(Text)

pub data Finished { piece: Piece, run: Run }

// One run of a piece's process, however it ended.
pub data Attempt { piece: Piece, outcome: Outcome }

pub type Chain {
  pub readonly year: Span,
  pub readonly finished: List<Finished> = [],
  pub readonly remaining: List<Span>,  // The first of these is running, or is next, or has failed.
  pub readonly split: List<Span> = [],
  pub readonly failure: Text? = none,
  loss: Loss = 0,
  pub readonly attempts: ProofOnly<List<Attempt>> = proof_only([]),  // All that it has recorded.
}
  // The finished pieces and the remaining ones cover the year, with no gap or overlap.
  claim is_chained(@year.from, @finished)
  claim if @remaining.is_empty() {
    reached(@year.from, @finished) == @year.to
  } else {
    spans.is_unbroken(@remaining)
      and @remaining[0].from == reached(@year.from, @finished)
      and @remaining[@remaining.size - 1].to == @year.to
  }
  claim @loss.units == loss_of(@finished)
  claim @failure is none or not @remaining.is_empty()

  // It holds what its attempts reported, and nothing else.
  claim (@failure is not none) == has_failed(@attempts)
  claim @split == split_spans(@attempts)
  claim if @failure is some(reason) {
    @attempts.last() is some(latest)
      and latest.piece.span == @remaining[0]
      and (latest.outcome is not :failed(_) or latest.outcome == :failed(reason))
  } else {
    @finished == finished_pieces(@attempts) and @loss.units == reported_loss(@attempts)
  }

  // The next piece follows from the latest attempt, and has never been tried.
  claim if @failure is none and @remaining.first() is some(span) {
    may_follow(@year.from, @attempts, span, @finished.last()?.run.end)
      and every earlier in @attempts { is_tried_before(earlier.piece.span, span) }
  }

// True if a piece may come next, given only how the latest attempt ended. After a success it goes
// on from there, and after a timeout it's the first half, from the same temperatures.
pub spec fn may_follow(
  from: Minute,
  attempts: [Attempt],
  span: Span,
  start: Temperatures?,
) -> Bool {
  latest = attempts.last() else return span.from == from and start is none
  match latest.outcome {
    :finished(run) => span.from == latest.piece.span.to and start == run.end
    :too_slow => latest.piece.span.halves() is some((first, _))
      and span == first
      and start == latest.piece.start
    :failed(_) => false
  }
}

// Each piece starts later than those that were tried before it, or else is shorter.
spec fn is_tried_before(earlier: Span, later: Span) -> Bool {
  earlier.from < later.from or (earlier.from == later.from and earlier.to > later.to)
}

// True if the process failed, or ran too long for a single minute.
pub spec fn Attempt.is_fatal(self) -> Bool {
  @outcome is :failed(_) or (@outcome is :too_slow and @piece.span.to - @piece.span.from == 1)
}

pub spec fn has_failed(attempts: [Attempt]) -> Bool {
  attempts.any(attempt => attempt.is_fatal()) or reported_loss(attempts) > Int.max_value()
}

pub spec fn reported_loss(attempts: [Attempt]) -> Int {
  attempts.sum(attempt => if attempt.outcome is :finished(run) { run.loss.units } else { 0 })
}

pub spec fn finished_pieces(attempts: [Attempt]) -> [Finished] {
  attempts.filter_map(attempt => {
    if attempt.outcome is :finished(run) { Finished { piece: attempt.piece, run } } else { none }
  })
}

pub spec fn split_spans(attempts: [Attempt]) -> [Span] {
  attempts.filter_map(attempt => {
    if attempt.outcome is :too_slow and not attempt.is_fatal() { attempt.piece.span } else { none }
  })
}

// True if each piece began at the minute and the temperatures at which the one before it ended.
pub spec fn is_chained(from: Minute, pieces: [Finished]) -> Bool {
  every at in 0..pieces.size {
    if at == 0 {
      pieces[at].piece.span.from == from and pieces[at].piece.start is none
    } else {
      pieces[at].piece.span.from == pieces[at - 1].piece.span.to
        and pieces[at].piece.start == pieces[at - 1].run.end
    }
  }
}

pub spec fn reached(from: Minute, pieces: [Finished]) -> Minute {
  if pieces.last() is some(latest) { latest.piece.span.to } else { from }
}

pub spec fn loss_of(pieces: [Finished]) -> Int { pieces.sum(piece => piece.run.loss.units) }

pub spec fn filled_in(pieces: [Finished]) -> Int { pieces.sum(piece => piece.run.filled_minutes) }

pub fn Chain.new(quarters: [Span]) -> Chain {
  require spans.is_unbroken(quarters)

  claim result.remaining == quarters and result.finished.is_empty() and result.split.is_empty()
  claim result.failure is none and result.attempts.is_empty()

  year = Span { from: quarters[0].from, to: quarters[quarters.size - 1].to }
  Chain { year, remaining: quarters }
}

// The piece to run now. It stays the same until its outcome is recorded.
pub fn Chain.next_piece(self) -> Piece? {
  claim (result is none) == (@failure is not none or @remaining.is_empty())
  claim if result is some(piece) {
    piece.span.from == reached(@year.from, @finished)
      and if @finished.last() is some(latest) {
        piece.start == latest.run.end
      } else {
        piece.start is none
      }
  }

  if @failure is not none { return none }
  Piece { span: try @remaining.first(), start: @finished.last()?.run.end }
}

// Records how the next piece ended.
pub fn Chain.record(edit self, outcome: Outcome) {
  require @next_piece() is not none

  claim @year == old @year
  claim (old self).next_piece() is some(piece)
    and @attempts == old @attempts + [Attempt { piece, outcome }]

  claim if outcome is :finished(run)
      and loss_of(old @finished) + run.loss.units <= Int.max_value() {
    @failure is none
      and (old self).next_piece() is some(piece)
      and @finished == old @finished + [Finished { piece, run }]
  } else {
    @finished == old @finished
  }

  claim if outcome is :too_slow and (old @remaining)[0].halves() is some((first, second)) {
    @failure is none
      and @split == old @split + [(old @remaining)[0]]
      and @remaining == [first, second] + (old @remaining)[1..]
  } else {
    @split == old @split and (outcome is :finished(_) or @failure is not none)
  }

  piece = @next_piece() else panic("that's required")
  @attempts = proof_only(@attempts + [Attempt { piece, outcome }])
  match outcome {
    :finished(run) => if thermal.add(@loss, run.loss) is some(loss) {
      @loss = loss
      @finished.push(Finished { piece, run })
      _ = @remaining.remove(0)
    } else {
      @failure = "{thermal.Problem.loss_too_large}"
    }
    :too_slow => if piece.span.halves() is some((first, second)) {
      @split.push(piece.span)
      @remaining = [first, second] + @remaining[1..]
    } else {
      @failure = "ran too long, and one minute can't be split"
    }
    :failed(reason) => @failure = reason
  }
}

// The year's loss of life, or none if any of its minutes hasn't been simulated.
pub fn Chain.total(self) -> Loss? {
  claim (result is not none) == (reached(@year.from, @finished) == @year.to)
  claim if result is some(total) { @failure is none and total.units == loss_of(@finished) }
  claim if result is some(total) {
    not has_failed(@attempts) and total.units == reported_loss(@attempts)
  }

  if @remaining.is_empty() { @loss } else { none }
}

// How many minutes of the finished pieces had their load, their weather or both filled.
pub fn Chain.filled_minutes(self) -> Int {
  claim result == filled_in(@finished)

  @finished.sum(done => done.run.filled_minutes)
}

pub proof fn next_piece_is_due(chain: Chain, piece: Piece) {
  require chain.next_piece() == piece

  claim not has_failed(chain.attempts)
  claim may_follow(chain.year.from, chain.attempts, piece.span, piece.start)
  claim every earlier in chain.attempts { earlier.piece.span != piece.span }
}

// If each piece's result came from the model, the total and the count of filled minutes are what
// one unbroken run of the year gives, however the year was split.
pub proof fn total_equals_one_run(chain: Chain, model: Model) {
  require every done in chain.finished {
    model.run(done.piece.span, done.piece.start) returns done.run
  }

  claim if chain.total() is some(total) {
    model.run(chain.year, none).loss == total
      and model.run(chain.year, none).filled_minutes == filled_in(chain.finished)
  }

  if not chain.finished.is_empty() { pieces_equal_one_run(chain.year.from, chain.finished, model) }
}

proof fn pieces_equal_one_run(from: Minute, pieces: [Finished], model: Model) {
  require pieces.size > 0 and is_chained(from, pieces)
  require every done in pieces {
    model.run(done.piece.span, done.piece.start) returns done.run
  }

  decreases pieces.size

  claim from < reached(from, pieces)
  claim model.unbroken(from, reached(from, pieces), none) returns whole
    and whole.end == pieces[pieces.size - 1].run.end
    and whole.loss == loss_of(pieces)
    and whole.filled_minutes == filled_in(pieces)

  last_span = pieces[pieces.size - 1].piece.span
  if pieces.size > 1 { pieces_equal_one_run(from, pieces[..pieces.size - 1], model) }
  thermal.resuming_changes_nothing(model, from, last_span.from, last_span.to, none)
}

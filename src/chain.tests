fn minutes(from: Minute, to: Minute) -> Span { Span { from, to } }

fn run_of(loss: Loss, oil_c: thermal.Celsius) -> Run {
  Run { end: Temperatures { oil_c, winding_c: 99 }, loss }
}

fn two_spans() -> Chain { Chain.new([minutes(0, 3), minutes(3, 8)]) }

test "each piece starts from its predecessor's end, and the total comes last" {
  var chain = two_spans()
  expect chain.next_piece() == Piece { span: minutes(0, 3), start: none }
  chain.record(:finished(run_of(1.5, 61)))
  expect chain.next_piece() == Piece { span: minutes(3, 8), start: run_of(0, 61).end }
  expect chain.total() is none

  chain.record(:finished(run_of(2.25, 62)))
  expect chain.next_piece() is none and chain.total() == 3.75
}

test "a slow piece is run again as two halves, from the same temperatures" {
  var chain = two_spans()
  chain.record(:finished(run_of(1, 61)))
  chain.record(:too_slow)
  expect chain.next_piece() == Piece { span: minutes(3, 5), start: run_of(0, 61).end }
  chain.record(:finished(run_of(2, 62)))
  expect chain.next_piece() == Piece { span: minutes(5, 8), start: run_of(0, 62).end }
  chain.record(:finished(run_of(4, 63)))
  expect chain.split == [minutes(3, 8)] and chain.total() == 7
}

test "a slow minute fails" {
  var chain = two_spans()
  chain.record(:too_slow)
  chain.record(:too_slow)
  expect chain.failure == "ran too long, and one minute can't be split"
  expect chain.remaining[0] == minutes(0, 1) and chain.next_piece() is none
}

test "a failure in the last piece leaves no total" {
  var chain = two_spans()
  chain.record(:finished(run_of(1, 61)))
  chain.record(:failed("crashed"))
  expect chain.failure == "crashed" and chain.next_piece() is none and chain.total() is none
}

test "a total that's too large to hold is a failure" {
  var chain = two_spans()
  for _ in 0..2 { chain.record(:finished(run_of(9_000_000_000_000, 61))) }
  expect chain.failure == "the loss is too large to count" and chain.total() is none
}

const hour = Span { from: 0, to: 60 }
const run = Run { end: Temperatures { oil_c: -3.5, winding_c: 110.000001 }, loss: 60 }

test "an answer reads back to the last digit" (unit: Text, span: Span, result: Run) {
  expect read_answer(unit, span, write_answer(unit, span, result)) == result
}

test "an answer to another question is refused" {
  answer = write_answer("T1", hour, run)
  expect read_answer("T2", hour, answer) fails BadAnswer.other_piece
  expect read_answer("T1", Span { from: 0, to: 61 }, answer) fails BadAnswer.other_piece
  expect read_answer("T1", Span { from: 1, to: 60 }, answer) fails BadAnswer.other_piece
}

test "an answer that's cut off anywhere is refused" {
  answer = write_answer("T1", hour, run)
  for size in 0..answer.size {
    expect read_answer("T1", hour, answer.bytes[..size]) fails :unreadable(_)
  }
}

test "an answer needs both temperatures and a loss, exact and in range" {
  (right, wrong) = each(
    (`"oil_c":-3.500000,`, ""),
    (`"winding_c":110.000001,`, ""),
    ("110.000001", "110.0000001"),
    ("110.000001", "300.000001"),
    ("60.000000", "-1"),
    ("60.000000", "null"),
  )
  answer = write_answer("T1", hour, run).replace(right, wrong)
  expect read_answer("T1", hour, answer) fails :unreadable(_)
}

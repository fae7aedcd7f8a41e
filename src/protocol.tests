const hour = Span { from: 0, to: 60 }
const run = Run { end: Temperatures { oil_c: -3.5, winding_c: 110.000001 }, loss: 60 }
const good_answer = write_answer("T1", hour, run, is_filling: false)

test "an answer reads back to the last digit" (unit: Text, span: Span, result: Run) {
  unfilled = Run { ..result, filled_minutes: 0 }
  plain = write_answer(unit, span, unfilled, is_filling: false)
  expect read_answer(unit, span, plain, is_filling: false) == unfilled

  answer = write_answer(unit, span, result, is_filling: true)
  if result.filled_minutes <= span.to - span.from {
    expect read_answer(unit, span, answer, is_filling: true) == result
  } else {
    expect read_answer(unit, span, answer, is_filling: true) fails :no_filled_minutes
  }
}

test "an answer to another question is refused" {
  (unit, span) =
    each(("T2", hour), ("T1", Span { ..hour, to: 61 }), ("T1", Span { ..hour, from: 1 }))
  expect read_answer(unit, span, good_answer, is_filling: false) fails BadAnswer.other_piece
}

test "an answer that's cut off anywhere is refused" {
  for size in 0..good_answer.size {
    start = good_answer.bytes[..size]
    expect read_answer("T1", hour, start, is_filling: false) fails :unreadable(_)
  }
}

test "an answer needs both temperatures and a loss, exact and in range" {
  (right, wrong) = each(
    (`"oil_c":-3.500000,`, ""),
    (`"winding_c":110.000001,`, ""),
    ("110.000001", "110.0000001"),
    ("110.000001", "300.000001"),
    ("60.000000", "-1"),
    ("60.000000", "null"),
  )
  answer = good_answer.replace(right, wrong)
  expect read_answer("T1", hour, answer, is_filling: false) fails :unreadable(_)
}

fn answer_with(count: Str) -> Text { good_answer.replace("}", `,"filled_minutes":` + count + "}") }

test "filled_minutes may be from 0 to the piece's length" {
  (count, filled_minutes) = each(("0", 0), ("7.0", 7), ("60", 60))
  expect read_answer("T1", hour, answer_with(count), is_filling: true)
    == Run { ..run, filled_minutes }
}

test "an answer needs a valid filled_minutes only if gaps are being filled" {
  counts = ["-1", "61", "1.5", "1e30", "99999999999999999999", "null", `"7"`, "true", "[7]"]
  for answer in [good_answer] + counts.map(count => answer_with(count)) {
    expect read_answer("T1", hour, answer, is_filling: true) fails :no_filled_minutes
    expect read_answer("T1", hour, answer, is_filling: false) == run
  }
}

test "an answer's other faults keep their reasons when gaps are being filled" {
  expect read_answer("T2", hour, good_answer, is_filling: true) fails :other_piece
  expect read_answer("T1", hour, good_answer[..20], is_filling: true) fails :unreadable(_)
}

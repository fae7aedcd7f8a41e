// What the batch asks of a simulator process, and what the process prints when it has finished.
import format
import json { Json }
import ./spans { Span }
import ./thermal { Celsius, Loss, Run, Temperatures }

// Only the year's first piece has no `start`.
pub data Piece { span: Span, start: Temperatures? }

// It repeats the unit and the span, so that an answer to some other question can't be counted.
data Answer is Json {
  unit: Text,
  span: Span,
  oil_c: Celsius,
  winding_c: Celsius,
  loss_minutes: Loss,
}

// With --fill-gaps, an answer also has this count. It's read apart from the rest, since without the
// option it's ignored like any unknown field.
data Filled is Json { filled_minutes: Size }
data FilledAnswer is Json { answer: format.Flat<Answer>, filled_minutes: Size }

pub type BadAnswer = unreadable(Text) | other_piece | no_filled_minutes

pub BadAnswer is Shown {
  fn text(self) -> Text {
    match self {
      :unreadable(reason) => "its answer can't be read: {reason}"
      :other_piece => "its answer is for another unit or span"
      :no_filled_minutes => "its answer has no valid filled_minutes"
    }
  }
}

pub fn write_answer(unit: Str, span: Span, run: Run, is_filling: Bool) -> Text {
  Temperatures { oil_c, winding_c } = run.end
  answer = Answer { unit, span, oil_c, winding_c, loss_minutes: run.loss }
  if not is_filling { return json.encode(answer) }
  json.encode(FilledAnswer {
    answer: format.Flat { value: answer },
    filled_minutes: run.filled_minutes,
  })
}

pub fn read_answer(unit: Str, span: Span, output: [u8], is_filling: Bool) -> Run {
  // It accepts just the answers to this question, and changes none of their numbers.
  claim if json.decode<Answer>(output) returns answer
      and answer.unit == unit
      and answer.span == span
      and count_in(output, is_filling) is some(count)
      and 0 <= count <= span.to - span.from {
    succeeds
      and result.end.oil_c == answer.oil_c
      and result.end.winding_c == answer.winding_c
      and result.loss == answer.loss_minutes
      and result.filled_minutes == count
  } else {
    fails
  }

  answer = json.decode<Answer>(output) catch e { fail BadAnswer.unreadable("{e}") }
  if answer.unit != unit or answer.span != span { fail BadAnswer.other_piece }
  end = Temperatures { oil_c: answer.oil_c, winding_c: answer.winding_c }
  if not is_filling { return Run { end, loss: answer.loss_minutes } }

  filled = json.decode<Filled>(output) catch _ { fail BadAnswer.no_filled_minutes }
  if filled.filled_minutes > span.to - span.from { fail BadAnswer.no_filled_minutes }
  Run { end, loss: answer.loss_minutes, filled_minutes: filled.filled_minutes }
}

spec fn count_in(output: [u8], is_filling: Bool) -> Int? {
  if not is_filling { return 0 }
  if json.decode<Filled>(output) returns filled { filled.filled_minutes } else { none }
}

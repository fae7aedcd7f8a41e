// What the batch asks of a simulator process, and what the process prints when it has finished.
import json { Json }
import ./spans { Span }
import ./thermal { Celsius, Loss, Run, Temperatures }

// Only the year's first piece has no `start`.
pub data Piece { span: Span, start: Temperatures? }

// It repeats the unit and the span, so that an answer to some other question can't be counted.
data Answer is Json {
  unit: Text,
  span: Span,
  oil_c: Celsius,
  winding_c: Celsius,
  loss_minutes: Loss,
}

pub type BadAnswer = unreadable(Text) | other_piece

pub BadAnswer is Shown {
  fn text(self) -> Text {
    match self {
      :unreadable(reason) => "its answer can't be read: {reason}"
      :other_piece => "its answer is for another unit or span"
    }
  }
}

pub fn write_answer(unit: Str, span: Span, run: Run) -> Text {
  Temperatures { oil_c, winding_c } = run.end
  json.encode(Answer { unit, span, oil_c, winding_c, loss_minutes: run.loss })
}

pub fn read_answer(unit: Str, span: Span, output: [u8]) -> Run {
  // It accepts just the answers to this question, and changes none of their numbers.
  claim if json.decode<Answer>(output) returns answer
      and answer.unit == unit
      and answer.span == span {
    succeeds
      and result.end.oil_c == answer.oil_c
      and result.end.winding_c == answer.winding_c
      and result.loss == answer.loss_minutes
  } else {
    fails
  }

  answer = json.decode<Answer>(output) catch e { fail BadAnswer.unreadable("{e}") }
  if answer.unit != unit or answer.span != span { fail BadAnswer.other_piece }
  end = Temperatures { oil_c: answer.oil_c, winding_c: answer.winding_c }
  Run { end, loss: answer.loss_minutes }
}

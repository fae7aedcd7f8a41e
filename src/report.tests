import ./chain { Outcome }
import ./spans { Span }
import ./thermal { Run, Temperatures }

fn finished(loss: Loss) -> Outcome {
  :finished(Run { end: Temperatures { oil_c: 80, winding_c: 110 }, loss })
}

fn hour_with(outcomes: [Outcome]) -> Chain {
  var chain = Chain.new([Span { from: 0, to: 60 }])
  for outcome in outcomes { chain.record(outcome) }
  chain
}

test "losses are in hours, and in percent of a normal life" {
  chains: Map<Text, Chain> =
    Map.of_pairs([("T1", hour_with([finished(108_000)])), ("T2", hour_with([finished(1)]))])
  expect write(chains, is_filling: false) == """
    unit  hours lost  % of life
    T1      1800.000     1.0000
    T2         0.017     0.0000

    No piece was split or failed.

    """
}

test "split and failed pieces are listed, and a failure leaves no number" {
  chains: Map<Text, Chain> = Map.of_pairs([
    ("T1", hour_with([:too_slow, finished(30), finished(60)])),
    ("T2", hour_with([:too_slow, finished(30), :failed("exit code 7")])),
  ])
  expect write(chains, is_filling: false) == """
    unit  hours lost  % of life
    T1         1.500     0.0008
    T2    incomplete

    unit  piece                                      what happened
    T1    1970-01-01T00:00:00Z/1970-01-01T01:00:00Z  split: ran too long
    T2    1970-01-01T00:00:00Z/1970-01-01T01:00:00Z  split: ran too long
    T2    1970-01-01T00:30:00Z/1970-01-01T01:00:00Z  failed: exit code 7

    """
}

test "a simulator's words can't forge a row" {
  report = write(
    Map.of_pairs([("T1", hour_with([:failed("oops\nT1  5.000  0.0028")]))]),
    is_filling: false,
  )
  expect report.lines().size == 5
}

test "any total can be printed" (loss: Loss) {
  expect not write(Map.of_pairs([("T1", hour_with([finished(loss)]))]), is_filling: false)
    .contains("incomplete")
}

fn row_for(loss: Loss) -> Row {
  loss_row("T1", hour_with([finished(loss)]), is_filling: false)
}

test "a tie is rounded to the even digit, and printed in full" {
  expect row_for(0.03) == ["T1", "0.000", "0.0000"]
  expect row_for(0.09) == ["T1", "0.002", "0.0000"]
  expect row_for(5.4) == ["T1", "0.090", "0.0000"]
  expect row_for(16.2) == ["T1", "0.270", "0.0002"]
  expect row_for(9_000_000_000_000) == ["T1", "150000000000.000", "83333333.3333"]
}

test "a unit's pieces are listed in the order that they ran, and units in the fleet's order" {
  chains: Map<Text, Chain> = Map.of_pairs([
    ("T9", hour_with([:too_slow, :too_slow, finished(1), finished(1), :too_slow, :failed("oops")])),
    ("T5", hour_with([finished(1)])),
    ("T1", hour_with([:failed("no license")])),
  ])
  expect write(chains, is_filling: false) == """
    unit  hours lost  % of life
    T9    incomplete
    T5         0.017     0.0000
    T1    incomplete

    unit  piece                                      what happened
    T9    1970-01-01T00:00:00Z/1970-01-01T01:00:00Z  split: ran too long
    T9    1970-01-01T00:00:00Z/1970-01-01T00:30:00Z  split: ran too long
    T9    1970-01-01T00:30:00Z/1970-01-01T01:00:00Z  split: ran too long
    T9    1970-01-01T00:30:00Z/1970-01-01T00:45:00Z  failed: oops
    T1    1970-01-01T00:00:00Z/1970-01-01T01:00:00Z  failed: no license

    """
}

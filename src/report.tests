import ./chain { Outcome }
import ./spans { Span }
import ./thermal { Run, Temperatures }

fn finished(loss: Loss) -> Outcome {
  :finished(Run { end: Temperatures { oil_c: 80, winding_c: 110 }, loss })
}

fn hour_with(outcomes: [Outcome]) -> Chain {
  var chain = Chain.new([Span { from: 0, to: 60 }])
  for outcome in outcomes { chain.record(outcome) }
  chain
}

test "losses are in hours, and in percent of a normal life" {
  chains: Map<Text, Chain> =
    Map.of_pairs([("T1", hour_with([finished(108_000)])), ("T2", hour_with([finished(1)]))])
  expect write(chains) == """
    unit  hours lost  % of life
    T1      1800.000     1.0000
    T2         0.017     0.0000

    No piece was split or failed.

    """
}

test "split and failed pieces are listed, and a failure leaves no number" {
  chains: Map<Text, Chain> = Map.of_pairs([
    ("T1", hour_with([:too_slow, finished(30), finished(60)])),
    ("T2", hour_with([:too_slow, finished(30), :failed("exit code 7")])),
  ])
  expect write(chains) == """
    unit  hours lost  % of life
    T1         1.500     0.0008
    T2    incomplete

    unit  piece                                      what happened
    T1    1970-01-01T00:00:00Z/1970-01-01T01:00:00Z  split: ran too long
    T2    1970-01-01T00:00:00Z/1970-01-01T01:00:00Z  split: ran too long
    T2    1970-01-01T00:30:00Z/1970-01-01T01:00:00Z  failed: exit code 7

    """
}

test "a simulator's words can't forge a row" {
  report = write(Map.of_pairs([("T1", hour_with([:failed("oops\nT1  5.000  0.0028")]))]))
  expect report.lines().size == 5
}

test "any total can be printed" (loss: Loss) {
  expect not write(Map.of_pairs([("T1", hour_with([finished(loss)]))])).contains("incomplete")
}

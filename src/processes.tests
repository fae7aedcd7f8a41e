import exec { FakeExec, FakeStreams, Script, Scripts }
import net
import ./protocol { Piece }
import ./spans { Span }
import ./thermal { Run, Temperatures }

const hour = Span { from: 0, to: 60 }
const job = Job { unit: "T1", piece: Piece { span: hour, start: none } }
const result = Run { end: Temperatures { oil_c: 80, winding_c: 110 }, loss: 60 }
const answer = protocol.write_answer("T1", hour, result)

with Exec, Scripts = FakeExec.new(), Net = FakeStreams.new()

// Starts the jobs at once, with a minute for each, and returns them in the order that they end.
fn run_all(jobs: [Job]) -> List<Ended> {
  with Simulators = Processes.new("sim", "grid", 1m) {
    for each_job in jobs { expect Simulators.start(each_job) is :started }
    jobs.map(_ => {
      :ended(ended) = Simulators.wait() else panic("nothing interrupts it")
      ended
    })
  }
}

fn outcome_with(script: Script) -> Outcome {
  Exec.register("sim", script)
  run_all([job])[0].outcome
}

test "a simulator is told its unit, its span and any temperatures" {
  Exec.register("sim", Script {})
  start = Temperatures { oil_c: -1.5, winding_c: 20.000001 }
  _ = run_all([job, Job { unit: "-T 2", piece: Piece { span: hour, start } }])
  span = "--span=1970-01-01T00:00:00Z/1970-01-01T01:00:00Z"
  expect Exec.calls == [
    ["sim", "simulate", "--unit=T1", span, "grid"],
    ["sim", "simulate", "--unit=-T 2", span, "--oil-c=-1.500000", "--winding-c=20.000001", "grid"],
  ]
}

test "an answer may come in parts, just inside the time limit" {
  script = Script { steps: [:stdout(answer[..20]), :sleep(59s), :stdout(answer[20..])] }
  expect outcome_with(script) == :finished(result)
}

test "an answer doesn't count unless the process then exits successfully" {
  expect outcome_with(Script { steps: [:stdout(answer)], code: 7 }) == :failed("exit code 7")
  hangs = Script { steps: [:stdout(answer), :sleep(1h)], ignores_signals: true }
  expect outcome_with(hangs) == :too_slow
}

test "a successful exit doesn't count without an answer" {
  output = each("", "done\n", answer[..20], answer + answer, answer.replace("T1", "T2"))
  expect outcome_with(Script { steps: [:stdout(output)] }) is :failed(_)
}

test "a failure is explained by the last line of errors" {
  script = Script {
    steps: [:stderr("chatter\n".repeat(50_000)), :stderr("no license\n\n")],
    code: 1,
  }

  expect outcome_with(script) == :failed("exit code 1: no license")
}

test "a simulator that floods its output is stopped, and isn't run again" {
  script = Script { steps: [:stdout(" ".repeat(2 << 20)), :sleep(1h)] }
  expect outcome_with(script) == :failed("it printed too much")
}

test "a simulator that can't start is a failed piece" {
  expect outcome_with(Script { runnable: false }) == :failed("the simulator isn't a program")
}

test "a slow process doesn't hold up the others, and their output isn't mixed" {
  other_answer = protocol.write_answer("T2", hour, result)
  Exec.register("sim", Script { steps: [:stdout(answer[..20]), :sleep(1h)] }, ["--unit=T1"])
  Exec.register("sim", Script { steps: [:sleep(1s), :stdout(other_answer)] }, ["--unit=T2"])
  other = Job { ..job, unit: "T2" }
  expect run_all([job, other])
    == [Ended { job: other, outcome: :finished(result) }, Ended { job, outcome: :too_slow }]
}

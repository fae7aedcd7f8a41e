import exec { FakeExec, FakeStreams, Script, Scripts }
import file_details
import io
import net
import sim
import system { FakeDisk }
import tasks
import unix { FileInfo }
import ./chain { Chain, Outcome }
import ./changes { Snapshot }
import ./fleet
import ./protocol { Piece }
import ./spans { Span }
import ./thermal { Run, Temperatures }

const hour = Span { from: 0, to: 60 }
const job = Job { unit: "T1", piece: Piece { span: hour, start: none } }
const result = Run { end: Temperatures { oil_c: 80, winding_c: 110 }, loss: 60 }
const answer = answer_for("T1", hour, result)

fn answer_for(unit: Str, span: Span, run: Run) -> Text {
  protocol.write_answer(unit, span, run, is_filling: false)
}

with Exec, Scripts = FakeExec.new(),
  Net = FakeStreams.new(),
  Fs, Disk, FileInfo, FileControl = FakeDisk.new()

// The units that these tests run have none of their files, unless a test writes it.
fn simulators(time_limit: Duration = 1m, fill_gaps: FillLimit? = none) -> Processes {
  units = ["T0", "T1", "T2", "T3", "T4", "-T 2"].map(id => fleet.unit_named(id, "north"))
  sources = Sources.new("grid", Snapshot.of_file("grid", "fleet.csv"), units)
  Processes.new("sim", sources, time_limit, fill_gaps)
}

// Starts the jobs at once, and returns them in the order that they end.
fn run_all(jobs: [Job], time_limit: Duration = 1m) -> List<Ended> {
  with Simulators = simulators(time_limit) {
    for each_job in jobs { expect Simulators.start(each_job) is :started }
    jobs.map(_ => {
      :ended(ended) = Simulators.wait() else panic("nothing interrupts it")
      ended
    })
  }
}

fn outcome_with(script: Script) -> Outcome {
  Exec.register("sim", script)
  run_all([job])[0].outcome
}

test "a simulator is told its unit, its span and any temperatures" {
  Exec.register("sim", Script {})
  start = Temperatures { oil_c: -1.5, winding_c: 20.000001 }
  _ = run_all([job, Job { unit: "-T 2", piece: Piece { span: hour, start } }])
  span = "--span=1970-01-01T00:00:00Z/1970-01-01T01:00:00Z"
  expect Exec.calls == [
    ["sim", "simulate", "--unit=T1", span, "grid"],
    ["sim", "simulate", "--unit=-T 2", span, "--oil-c=-1.500000", "--winding-c=20.000001", "grid"],
  ]
}

test "a simulator is told what to fill just before the folder" {
  Exec.register("sim", Script {})
  start = each(none, Temperatures { oil_c: 1, winding_c: 2 })
  with Simulators = simulators(fill_gaps: 90) {
    expect Simulators.start(Job { ..job, piece: Piece { span: hour, start } }) is :started
  }

  expect Exec.calls[0][if start is none { 4 } else { 6 }..] == ["--fill-gaps=90", "grid"]
}

test "a simulator is told its temperatures to the last digit" (start: Temperatures) {
  Exec.register("sim", Script {})
  _ = run_all([Job { ..job, piece: Piece { span: hour, start } }])
  told = Exec.calls[0][4..6].map(word => thermal.Millionths.read(word.cut('=').1 else ""))
  expect told == [start.oil_c, start.winding_c]
}

test "an answer may come in parts, just inside the time limit" {
  script = Script { steps: [:stdout(answer[..20]), :sleep(59s), :stdout(answer[20..])] }
  expect outcome_with(script) == :finished(result)
}

test "an answer doesn't count unless the process then exits successfully" {
  expect outcome_with(Script { steps: [:stdout(answer)], code: 7 }) == :failed("exit code 7")
  hangs = Script { steps: [:stdout(answer), :sleep(1h)], ignores_signals: true }
  expect outcome_with(hangs) == :too_slow
}

test "a process is killed the moment that its time is up, even if it ignores signals" {
  began = Clock.monotonic()
  expect outcome_with(Script { steps: [:sleep(1h)], ignores_signals: true }) == :too_slow
  expect 1m <= Clock.monotonic() - began < 1m + 100ms

  // A fake process can't start others, so this checks that those would get no more time either.
  expect Exec.start_settings[0].group == :tree(0s)
}

test "each piece has the whole time limit, from its own start" {
  Exec.register("sim", Script { steps: [:sleep(1h)] }, ["--unit=T2"])
  Exec.register("sim", Script { steps: [:sleep(59s), :stdout(answer)] }, ["--unit=T1"])
  slow = Job { ..job, unit: "T2" }
  with Simulators = simulators() {
    expect Simulators.start(slow) is :started
    _ = tasks.sleep(30s)
    expect Simulators.start(job) is :started
    expect Simulators.wait() == :ended(Ended { job: slow, outcome: :too_slow })
    expect Simulators.wait() == :ended(Ended { job, outcome: :finished(result) })
  }
}

test "a wait that's canceled gives no outcome" {
  Exec.register("sim", Script { steps: [:stdout(answer), :sleep(1h)] })
  with Simulators = simulators() {
    expect Simulators.start(job) is :started
    _ = tasks.within(1s, () => Simulators.wait())
    expect Simulators.wait.calls[0].result is some(:canceled | :timed_out)
  }
}

test "a successful exit doesn't count without an answer" {
  output = each("", "done\n", answer[..20], answer + answer, answer.replace("T1", "T2"))
  expect outcome_with(Script { steps: [:stdout(output)] }) is :failed(_)
}

test "a failure is explained by the last line of errors" {
  script = Script {
    steps: [:stderr("chatter\n".repeat(50_000)), :stderr("no license\n\n")],
    code: 1,
  }

  expect outcome_with(script) == :failed("exit code 1: no license")
}

test "a simulator that floods its output is stopped, and isn't run again" {
  script = Script { steps: [:stdout(" ".repeat(2 << 20)), :sleep(1h)] }
  began = Clock.monotonic()
  expect outcome_with(script) == :failed("it printed too much")
  expect Clock.monotonic() - began < 10s
}

test "a simulator may print 1 MiB, and no more" {
  (size, outcome) = each(
    (1 << 20, Outcome.finished(result)),
    ((1 << 20) + 1, Outcome.failed("it printed too much")),
  )
  expect outcome_with(Script { steps: [:stdout(answer.pad_start(size))] }) == outcome
}

test "a simulator that can't start is a failed piece" {
  expect outcome_with(Script { runnable: false }) == :failed("the simulator isn't a program")
}

test "a piece doesn't fail because another is using the last open files" {
  other = Job { ..job, unit: "T2" }
  for unit in ["T1", "T2"] {
    steps: List<exec.ScriptStep> = [:sleep(59s), :stdout(answer_for(unit, hour, result))]
    Exec.register("sim", Script { steps }, ["--unit={unit}"])
  }

  with Simulators = simulators() {
    expect Simulators.start(job) is :started
    Exec.spawn.answer_next(:failed(:too_many))
    expect Simulators.start(other) is :started
    expect Simulators.wait() == :ended(Ended { job, outcome: :finished(result) })
    expect Simulators.wait() == :ended(Ended { job: other, outcome: :finished(result) })
  }
}

test "a slow process doesn't hold up the others, and their output isn't mixed" {
  other_answer = answer_for("T2", hour, result)
  Exec.register("sim", Script { steps: [:stdout(answer[..20]), :sleep(1h)] }, ["--unit=T1"])
  Exec.register("sim", Script { steps: [:sleep(1s), :stdout(other_answer)] }, ["--unit=T2"])
  other = Job { ..job, unit: "T2" }
  expect run_all([job, other])
    == [Ended { job: other, outcome: :finished(result) }, Ended { job, outcome: :too_slow }]
}

test "answers that arrive in turns are each kept whole" {
  jobs = [0, 1, 2].map(number => Job { ..job, unit: "T{number}" })
  for number, each_job in jobs {
    text = answer_for(each_job.unit, hour, Run { ..result, loss: thermal.Loss(number) })
    steps: List<exec.ScriptStep> = [
      :stdout(text[..10]),
      :stderr("a warning\n"),
      :sleep(1s),
      :stdout(text[10..90]),
      :sleep(1s),
      :stdout(text[90..]),
    ]
    Exec.register("sim", Script { steps }, ["--unit={each_job.unit}"])
  }

  ends = simulate(only: [], () => run_all(jobs))
  for number, each_job in jobs {
    outcome = Outcome.finished(Run { ..result, loss: thermal.Loss(number) })
    expect ends.has(Ended { job: each_job, outcome })
  }
}

// Each piece costs one minute of life for each of its minutes.
fn register_answers(unit: Str, from: spans.Minute, to: spans.Minute) {
  span = Span { from, to }
  text = answer_for(unit, span, Run { ..result, loss: thermal.Loss(to - from) })
  script = Script { steps: [:sleep(1s), :stdout(text)] }
  Exec.register("sim", script, ["--unit={unit}", "--span={span}"])
  if span.halves() is some((first, second)) {
    for half in [first, second] { register_answers(unit, half.from, half.to) }
  }
}

// A test gets only so many runs, which is too few for all of this batch's faults. So these two
// divide the kinds between them.
const delays: List<sim.FaultKind> = [:slow, :late_request]

test "whichever processes are held up, a unit has its whole total or a failed piece" {
  check_whole_or_failed(only: delays)
}

test "whichever processes die or hang, a unit has its whole total or a failed piece" {
  check_whole_or_failed(except: delays)
}

fn check_whole_or_failed(only: [sim.FaultKind] = sim.FaultKind.all, except: [sim.FaultKind] = []) {
  units: Set<Text> = Set.of(["T1", "T2", "T3"])
  quarters = [Span { from: 0, to: 3 }, Span { from: 3, to: 7 }]
  for unit in units {
    for quarter in quarters { register_answers(unit, quarter.from, quarter.to) }
  }

  chains = simulate(only, except, work: () => {
    with Simulators = simulators() { batch.run(units, quarters, 2) }
  }) catch _ {
    // The simulation also breaks calls of Simulators itself. Only that may end the batch early.
    expect Simulators.start.calls.any(call => call.result is not some(:started))
      or Simulators.wait.calls.any(call => call.result is not some(:ended(_)))
    return
  }

  expect chains.size == 3
  for _, chain in chains {
    expect chain.total() == if chain.failure is none { 7 } else { none }
  }
}

// A system that refuses to start a process while `room` of them are running.
data SmallSystem { room: Size, refusal: system.FsError }

SmallSystem is Exec {
  fn spawn(self, command: Command, options: exec.Start) -> Exec.spawn {
    gone = Exec.wait.calls.count(call => call.result is some(:exited(_) | :killed(_)))
    if Exec.calls.size - gone >= @room { return :failed(@refusal) }
    match exec.start(command, options) {
      :started(child) => :started(child)
      :not_runnable => :not_runnable
      :failed(cause) => :failed(cause)
    }
  }

  // These two can't be forwarded.
  fn find(self, _command: Command, _options: exec.Start) -> Exec.find { panic("it isn't used") }
  fn replace(self, _command: Command, _options: exec.Start) -> Exec.replace { panic("nor is this") }

  forward report_invalid, stream, wait, wait_without_reaping, defer_reaping, killed_leftovers
  forward wait_for_any, has_ended, resource_usage, signal, attach_to_task, pid, standard_stream
  forward inherited, open_stream, adopt_orphans, adopted, unreaped, take_adopted, signal_adopted
  forward reap, modes, set_modes, resize, window_size, control_line, line_status, foreground
  forward set_foreground, reclaim_foreground, pipe, open_terminal, terminal_name, from_file
  forward from_file_at_end, sandbox_replacement
}

// How a unit's simulator treats the first of its two quarters.
type Habit = finishes | hangs | crashes
type Few = Int where 1 <= it <= 5

const two_quarters: List<Span> = [Span { from: 0, to: 3 }, Span { from: 3, to: 7 }]

// Too many open files, too many processes, or no space.
fn each_refusal() -> system.FsError { each(:too_many, :busy, :full) }

fn run_in(small_system: SmallSystem, habits: [Habit], slots: Few) -> List<Chain> {
  units = List.filled_by(habits.size, number => "T{number}")
  for number, unit in units {
    for quarter in two_quarters { register_answers(unit, quarter.from, quarter.to) }
    first = ["--unit={unit}", "--span={two_quarters[0]}"]
    match habits[number] {
      :finishes => {}
      :hangs => Exec.register("sim", Script { steps: [:sleep(1h)] }, first)
      :crashes => Exec.register("sim", Script { code: 7 }, first)
    }
  }

  with Exec = small_system, Simulators = simulators() {
    batch.run(Set.of(units), two_quarters, slots).values()
  }
}

test "if there's room for one process, a unit's result depends on its own simulator alone" (
  habits: [Habit; 5],
  slots: Few,
  room: Few,
) {
  chains = run_in(SmallSystem { room, refusal: each_refusal() }, habits, slots)
  for number, habit in habits {
    expect chains[number].failure == if habit is :crashes { "exit code 7" } else { none }
    expect chains[number].total() == if habit is :crashes { none } else { 7 }
    expect chains[number].split == two_quarters[..if habit is :hangs { 1 } else { 0 }]
  }
}

test "if there's no room for any process, each unit fails and says why" (slots: Few) {
  refusal = each_refusal()
  chains = run_in(SmallSystem { room: 0, refusal }, [Habit.finishes; 5], slots)
  expect chains.count(chain => chain.failure == "the simulator didn't start: {refusal}") == 5
}

const load_changed = Outcome.failed("load/T1.csv changed during the batch")

test "after a change, a piece that crashes or runs too long is reported as usual" {
  (script, outcome) = each(
    (Script { steps: [:sleep(1s), :stdout(answer)] }, load_changed),
    (Script { steps: [:sleep(1s), :stdout(answer)], code: 7 }, Outcome.failed("exit code 7")),
    (Script { steps: [:sleep(1h)] }, Outcome.too_slow),
  )
  Exec.register("sim", script)
  with Simulators = simulators() {
    expect Simulators.start(job) is :started
    Fs.write_file("grid/load/T1.csv", "new")
    expect Simulators.wait() == :ended(Ended { job, outcome })
  }
}

test "the half of a first piece rests on the files as they were before the whole" {
  half = Job { ..job, piece: Piece { span: Span { from: 0, to: 30 }, start: none } }
  register_answers("T1", 0, 30)
  Exec.register("sim", Script { steps: [:sleep(1h)] }, ["--span={hour}"])
  with Simulators = simulators() {
    expect Simulators.start(job) is :started
    Fs.write_file("grid/load/T1.csv", "new")
    expect Simulators.wait() == :ended(Ended { job, outcome: :too_slow })
    expect Simulators.start(half) is :started
    expect Simulators.wait() == :ended(Ended { job: half, outcome: load_changed })
  }
}

test "a first piece that waits for room rests on the files as they are when it does start" {
  other = Job { ..job, unit: "T2" }
  for unit in ["T1", "T2"] { register_answers(unit, 0, 60) }
  with Simulators = simulators() {
    expect Simulators.start(other) is :started
    Exec.spawn.answer_next(:failed(:too_many))
    expect Simulators.start(job) is :started
    Fs.write_file("grid/load/T1.csv", "new")
    expect Simulators.wait() == :ended(Ended { job: other, outcome: :finished(result) })
    expect Simulators.wait() == :ended(Ended { job, outcome: :finished(result) })
  }
}

test "a write that leaves a file's size and times alone is still a change" {
  register_answers("T1", 0, 60)
  Fs.files["grid/load/T1.csv"] = copy "50".bytes
  with Simulators = simulators() {
    expect Simulators.start(job) is :started
    Fs.files["grid/load/T1.csv"] = copy "60".bytes
    expect Simulators.wait() == :ended(Ended { job, outcome: load_changed })
  }
}

// A disk that holds up the whole program for 50 ms to look at a file or to read a chunk.
data SlowDisk {}

SlowDisk is FileInfo {
  fn stat(self, at: system.At, follow: Bool) -> FileInfo.stat {
    Sim.delay(50)
    FileInfo.stat(at, follow)
  }

  forward stat_of, id_of, open_parent, read_folder, read_names, read_link_in, disk_space
  forward get_attribute, read_attributes, check_access, has_writer_in, real_path_of, take_cause
  forward forget_causes, are_new_files_private
}

SlowDisk is Disk {
  fn read_at_yielding(
    self,
    file: system.OpenFile,
    at: Int,
    edit into: [u8],
  ) -> Disk.read_at_yielding {
    Sim.delay(50)
    Disk.read_at_yielding(file, at, edit into)
  }

  forward open, read_at, close, copy_range, create_to_replace, draft, draft_in_turn, draft_like
  forward free_space, is_locked, keep_open, lock, open_above, open_like, open_to_change, publish
  forward real_path, reserve, resize, save_target, size, stat_file, sync, sync_parent, sync_yielding
  forward truncate_and_reopen, unlink, write_at
}

// Any of these but the first takes that disk longer than a piece's limit and a second more.
type Records = no_files | many_files | broken_links | large_file

// How a simulator spends its limit of two seconds. One that chatters fills its pipe as it goes.
table Pace     | time: Duration | error_bytes: Size | is_in_time: Bool {
  at_once      | 0s             | 0                 | true
  chatters     | 0s             | 300_000           | true
  just_in_time | 1950ms         | 0                 | true
  too_late     | 3s             | 0                 | false
}

test "a piece is stopped at its limit and not before, however busy the batch is with others" (
  units: [(Records, Pace); 3],
) {
  jobs = List.filled_by(units.size, number => Job { ..job, unit: "T{number}" })
  for number, (records, pace) in units {
    unit = jobs[number].unit
    match records {
      :no_files => {}
      :many_files => for name in 0..70 { Fs.write_file("grid/load/{unit}/{name}.csv", "") }
      :broken_links => {
        io.make_folders("grid/load/{unit}")
        for name in 0..25 {
          file_details.make_symlink("gone", "grid/load/{unit}/{name}.csv")
        }
      }
      :large_file => Fs.files["grid/load/{unit}.csv"] = List.filled(5 << 20, 0)
    }

    steps: List<exec.ScriptStep> = [
      :stderr(" ".repeat(pace.error_bytes)),
      :sleep(pace.time),
      :stdout(answer_for(unit, hour, result)),
    ]
    Exec.register("sim", Script { steps }, ["--unit={unit}"])
  }

  with FileInfo, Disk = SlowDisk {} {
    ends = run_all(jobs, time_limit: 2s)
    for number, (_, pace) in units {
      outcome = if pace.is_in_time { Outcome.finished(result) } else { :too_slow }
      expect ends.has(Ended { job: jobs[number], outcome })
    }
  }
}

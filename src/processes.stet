// Runs each job as a simulator process with a time limit, and works out how it ended.
import children { Children }
import exec { any_argument }
import system
import tasks
import ./batch { Ended, Job, Simulators }
import ./chain { Outcome }
import ./folder { Snapshot }
import ./gaps { FillLimit }
import ./protocol
import ./sources { Sources }

// An answer is one short line, so these only keep a runaway simulator from filling the memory.
const max_output_bytes = 1 << 20
const kept_error_bytes = 1000

pub type Processes {
  program: Setting,
  sources: Sources,
  time_limit: Duration,
  fill_gaps: FillLimit?,
  waiting: List<Job> = [],  // The system has had no room for these yet.
  started: Started,
  rests_on: Map<Text, List<Snapshot>> = Map(),  // It has each unit whose first piece has started.
}
  claim @started.is_filling == (@fill_gaps is not none)

// The jobs that have been started, and not yet reported.
type Started {
  is_filling: Bool,
  running: Children<Job>,
  printed: Map<Job, Printed> = Map(),  // It has each job of `running`.
  ended: List<Ended> = [],
}

data Printed { output: List<u8> = [], errors: List<u8> = [] }

pub fn Processes.new(
  program: Setting,
  sources: Sources,
  time_limit: Duration,
  fill_gaps: FillLimit?,
) -> Processes {
  Processes {
    program,
    sources,
    time_limit,
    fill_gaps,
    started: Started {
      is_filling: fill_gaps is not none,
      running: Children<Job>.new(max_queued_bytes: 0),
    },
  }
}

pub Processes is Simulators {
  fn start(edit self, job: Job) -> Simulators.start {
    @waiting.push(job)
    @start_waiting()
    :started
  }

  fn wait(edit self) -> Simulators.wait {
    // An outcome is its own process's. But once that has finished, its unit's files are checked,
    // and it fails instead if one has changed.
    claim before Sources.first_changed(_, id, files) {
      last Started.next_end returned some(handled)
        and id == handled.job.unit
        and (old @rests_on).get(handled.job.unit) == files
    }

    claim if result is :ended(ended) {
      last Started.next_end returned some(handled)
        and handled.job == ended.job
        and if handled.outcome is :finished(_) {
          last Sources.first_changed returned changed
            and if changed is some(name) {
              ended.outcome == :failed("{name} changed during the batch")
            } else {
              ended.outcome == handled.outcome
            }
        } else {
          ended.outcome == handled.outcome
        }
    }

    claim @started.has_only_real_ends(old @started)

    // When the last job is reported, one that was waiting for room takes its place.
    claim if result is :ended(_) { @waiting.is_empty() or not @started.is_empty() }

    var ended = @started.next_end() else return :canceled
    unit = ended.job.unit
    if ended.outcome is :finished(_)
        and @started.watch_during(() => @sources.first_changed(unit, @rests_on[unit]))
          is some(name) {
      ended.outcome = :failed("{name} changed during the batch")
    }

    @start_waiting()
    :ended(ended)
  }
}

// Starts as many of the waiting jobs as the system has room for, oldest first.
fn Processes.start_waiting(edit self) {
  // No job is forgotten, and none is left waiting unless there's another to be reported.
  claim every job in old @waiting { @waiting.has(job) or @started.has(job) }
  claim @waiting.is_empty() or not @started.is_empty()
  claim @started.has_only_real_ends(old @started)

  // Once a unit has begun, it rests on the same snapshots, even if its first piece is split.
  claim every unit, files in old @rests_on { @rests_on.get(unit) == files }

  // The simulator may be a script. In a tree, stopping it also stops whatever it started.
  options = exec.Start { output: :pipe, error: :pipe, group: :tree(0s) }
  while not @waiting.is_empty() {
    invariant every job in old @waiting { @waiting.has(job) or @started.has(job) }

    unit = @waiting[0].unit
    first_look = if @rests_on.has(unit) {
      none
    } else {
      @started.watch_during(() => @sources.snapshots(unit))
    }

    command = @command(@waiting[0])
    child = @started.watch_during(() => exec.start(command, options))

    // The others may be using all the open files or processes, which isn't this job's fault.
    if child is :failed(cause) and cause.is_transient() and not @started.is_empty() { return }

    if first_look is some(files) { @rests_on[unit] = files }
    @started.add(@waiting.remove(0), child, @time_limit)
  }
}

fn Processes.command(self, job: Job) -> Command {
  unit = system.decode_file_name(job.unit.bytes)
  span = "{job.piece.span}"

  // An option with an empty list is left out.
  var oil = List<Text>(), winding = List<Text>(), fill = List<Text>()
  if job.piece.start is some(start) { (oil, winding) = (["{start.oil_c}"], ["{start.winding_c}"]) }
  if @fill_gaps is some(minutes) { fill = ["{minutes}"] }

  "{@program} simulate --unit={any_argument(unit)} --span={any_argument(span)} --oil-c={any_argument(oil)} --winding-c={any_argument(winding)} --fill-gaps={any_argument(fill)} {any_argument(@sources.folder)}"
}

fn Started.add(edit self, job: Job, take child: exec.StartResult, time_limit: Duration) {
  if not @running.add(job, child, time_limit) { panic("a job isn't started twice") }
  @printed[job] = Printed {}
}

fn Started.is_empty(self) -> Bool { @printed.is_empty() and @ended.is_empty() }

spec fn Started.has(self, job: Job) -> Bool {
  @printed.has(job) or any ended in @ended { ended.job == job }
}

// True if each outcome that's new since `earlier` is its own process's.
spec fn Started.has_only_real_ends(self, earlier: Started) -> Bool {
  every ended in @ended {
    earlier.ended.has(ended) or Started.handle returned some(ended)
  }
}

// True if, besides, no job has been forgotten.
spec fn Started.follows(self, earlier: Started) -> Bool {
  @has_only_real_ends(earlier) and @is_filling == earlier.is_filling and every job: Job {
    if earlier.has(job) { @has(job) }
  }
}

// Waits for a job to end, unless one already has. Returns none if the task is canceled.
fn Started.next_end(edit self) -> Ended? {
  claim if result is some(ended) {
    (old @ended).has(ended) or Started.handle returned some(ended)
  }

  claim @has_only_real_ends(old self)

  while not tasks.is_canceled() {
    if not @ended.is_empty() { return @ended.remove(0) }
    @watch()
  }

  none
}

// A process is only stopped at its limit, and its pipes are only emptied, while it's being watched.
// So anything that takes time has to be done in here, and has to yield or wait often.
inline fn Started.watch_during<R: Owned>(edit self, work: concurrent fn() -> R) -> R {
  (_, done) = tasks.race(() => @watch_until_canceled(), work)
  done
}

// It looks at least once, since the work may have ended without yielding.
fn Started.watch_until_canceled(edit self) {
  claim @follows(old self)

  @watch()
  while tasks.yield_now() { @watch() }
}

fn Started.watch(edit self) {
  claim @follows(old self)

  @running.wait()
  while @running.next() is some(event) {
    invariant @follows(old self)

    if @handle(event) is some(ended) { @ended.push(ended) }
  }
}

fn Started.handle(edit self, event: children.Event<Job>) -> Ended? {
  // A job ends only when its own process has exited, and is judged by that status and its own
  // output.
  claim if event is :exited(job, exit) {
    result == Ended { job, outcome: outcome_of(job, exit.status, (old @printed)[job], @is_filling) }
  } else {
    result is none
  }

  // What one process does never changes what's kept of another's output.
  claim every other: Job {
    other == job_of(event) or @printed.get(other) == (old @printed).get(other)
  }

  match event {
    :output(job, bytes) => {
      edit output = @printed[job].output
      if output.size <= max_output_bytes { output.extend(bytes) }
      if output.size > max_output_bytes { @running.stop(job) }
    }
    :error(job, bytes) => {
      edit errors = @printed[job].errors
      errors = copy concat([errors, bytes]).last_items(kept_error_bytes)
    }
    :writable(_) => panic("a simulator isn't sent any input")
    :exited(job, result) => {
      printed = @printed.swap_remove(job) else panic("a job exits once")
      return Ended { job, outcome: outcome_of(job, result.status, printed, @is_filling) }
    }
  }

  none
}

spec fn job_of(event: children.Event<Job>) -> Job {
  match event {
    :output(job, _) | :error(job, _) | :writable(job) | :exited(job, _) => job
  }
}

fn outcome_of(job: Job, status: exec.ExitStatus, printed: Printed, is_filling: Bool) -> Outcome {
  // Whatever a process printed, it counts only if the process then exited successfully.
  claim if result is :finished(_) { status is :exited(0) }
  claim if result is :too_slow { status is :timed_out }

  // What counts is the process's own answer for this job, and a good answer is never thrown away.
  spec is_flood = printed.output.size > 1024 * 1024
  claim if status is :exited(0)
      and not is_flood
      and protocol.read_answer(job.unit, job.piece.span, printed.output, is_filling) returns run {
    result == :finished(run)
  } else if status is :timed_out and not is_flood {
    result is :too_slow
  } else {
    result is :failed(_)
  }

  if printed.output.size > max_output_bytes { return :failed("it printed too much") }
  ending: Text = match status {
    :exited(0) => {
      run = protocol.read_answer(job.unit, job.piece.span, printed.output, is_filling) catch e {
        return :failed("{e}")
      }

      return :finished(run)
    }
    :timed_out => return :too_slow
    :exited(code) => "exit code {code}"
    :killed(signal) => "killed by signal {signal}"
    :not_runnable => "the simulator isn't a program"
    :failed(cause) => "the simulator didn't start: {cause}"
    :needs_terminal => "it asked for the terminal"
    :too_large | :canceled => "it was stopped"
  }

  errors = printed.errors.utf8_lossy()
  :failed(if errors.trim().lines().last() is some(line) { "{ending}: {line}" } else { ending })
}

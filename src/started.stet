// Watches the simulator processes: collects their output, stops each at its time limit, and keeps
// their exits until they're taken.
import children { Children }
import exec
import tasks
import ./batch { Job }

// An answer is one short line, so these only keep a runaway simulator from filling the memory.
pub const max_output_bytes = 1 << 20
const kept_error_bytes = 1000

pub data Printed { output: List<u8> = [], errors: List<u8> = [] }
pub data Exit { job: Job, status: exec.ExitStatus, printed: Printed }

// A job is `running` until its process is seen to exit, and then in `exits` until it's taken.
pub type Started {
  children: Children<Job>,
  running: Map<Job, Printed> = Map(),
  pub readonly exits: List<Exit> = [],  // The oldest is first.
}

pub fn Started.new() -> Started {
  // The queue is for a child's input, and a simulator isn't sent any.
  Started { children: Children<Job>.new(max_queued_bytes: 0) }
}

pub fn Started.add(edit self, job: Job, take child: exec.StartResult, time_limit: Duration) {
  if not @children.add(job, child, time_limit) { panic("a job isn't started twice") }
  @running[job] = Printed {}
}

pub fn Started.is_empty(self) -> Bool { @running.is_empty() and @exits.is_empty() }

pub spec fn Started.has(self, job: Job) -> Bool {
  @running.has(job) or any exit in @exits { exit.job == job }
}

// True if no job has been forgotten since `earlier`.
spec fn Started.has_all_jobs_of(self, earlier: Started) -> Bool {
  every job: Job {
    if earlier.has(job) { @has(job) }
  }
}

// True if the exit was already waiting in `earlier`, or has come from a process since.
pub spec fn is_real(exit: Exit, earlier: Started) -> Bool {
  earlier.exits.has(exit) or Started.handle returned some(exit)
}

// Waits for a process to exit, unless one already has. Returns none if the task is canceled.
pub fn Started.next_exit(edit self) -> Exit? {
  claim if result is some(exit) { is_real(exit, old self) }
  claim every exit in @exits { is_real(exit, old self) }

  while not tasks.is_canceled() {
    if not @exits.is_empty() { return @exits.remove(0) }
    @watch()
  }

  none
}

// A process is only stopped at its limit, and its pipes are only emptied, while it's being watched.
// So anything that takes time has to be done in here, and has to yield or wait often.
pub inline fn Started.watch_during<R: Owned>(edit self, work: concurrent fn() -> R) -> R {
  (_, done) = tasks.race(() => @watch_until_canceled(), work)
  done
}

// It looks at least once, since the work may have ended without yielding.
fn Started.watch_until_canceled(edit self) {
  claim @has_all_jobs_of(old self)
  claim every exit in @exits { is_real(exit, old self) }

  @watch()
  while tasks.yield_now() { @watch() }
}

fn Started.watch(edit self) {
  claim @has_all_jobs_of(old self)
  claim every exit in @exits { is_real(exit, old self) }

  @children.wait()
  while @children.next() is some(event) {
    invariant @has_all_jobs_of(old self)
    invariant every exit in @exits { is_real(exit, old self) }

    if @handle(event) is some(exit) { @exits.push(exit) }
  }
}

fn Started.handle(edit self, event: children.Event<Job>) -> Exit? {
  // A job ends only when its own process has exited, and has that status and its own output.
  claim if event is :exited(job, ending) {
    result == Exit { job, status: ending.status, printed: (old @running)[job] }
  } else {
    result is none
  }

  // What one process does never changes what's kept of another's output.
  claim every other: Job {
    other == job_of(event) or @running.get(other) == (old @running).get(other)
  }

  match event {
    :output(job, bytes) => {
      edit output = @running[job].output
      if output.size <= max_output_bytes { output.extend(bytes) }
      if output.size > max_output_bytes { @children.stop(job) }
    }
    :error(job, bytes) => {
      edit errors = @running[job].errors
      errors = copy concat([errors, bytes]).last_items(kept_error_bytes)
    }
    :writable(_) => panic("a simulator isn't sent any input")
    :exited(job, ending) => {
      printed = @running.swap_remove(job) else panic("a job exits once")
      return Exit { job, status: ending.status, printed }
    }
  }

  none
}

spec fn job_of(event: children.Event<Job>) -> Job {
  match event {
    :output(job, _) | :error(job, _) | :writable(job) | :exited(job, _) => job
  }
}

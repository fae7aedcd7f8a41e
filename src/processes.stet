// Runs each job as a simulator process, as soon as the system has room for it.
import exec { any_argument }
import system
import ./batch { Ended, Job, Simulators }
import ./changes { Sources }
import ./gaps { FillLimit }
import ./outcomes
import ./started { Started, is_real }

pub type Processes {
  program: Setting,
  sources: Sources,
  time_limit: Duration,
  fill_gaps: FillLimit?,
  waiting: List<Job> = [],  // The system has had no room for these yet.
  started: Started,
}

pub fn Processes.new(
  program: Setting,
  sources: Sources,
  time_limit: Duration,
  fill_gaps: FillLimit?,
) -> Processes {
  Processes { program, sources, time_limit, fill_gaps, started: Started.new() }
}

pub Processes is Simulators {
  fn start(edit self, job: Job) -> Simulators.start {
    @waiting.push(job)
    @start_waiting()
    :started
  }

  fn wait(edit self) -> Simulators.wait {
    // An outcome is its own process's. But once that has finished, its unit's files are checked,
    // and it fails instead if one has changed.
    claim before Sources.first_changed(sources, id) {
      last Started.next_exit returned some(exit)
        and id == exit.job.unit
        and sources.rests_on.get(id) == (old @sources.rests_on).get(id)
    }

    claim if result is :ended(ended) {
      last Started.next_exit returned some(exit)
        and exit.job == ended.job
        and last outcomes.judge(judged, is_filling) returned outcome
        and judged == exit
        and is_filling == (@fill_gaps is not none)
        and if outcome is :finished(_) {
          last Sources.first_changed returned changed
            and if changed is some(name) {
              ended.outcome == :failed("{name} changed during the batch")
            } else {
              ended.outcome == outcome
            }
        } else {
          ended.outcome == outcome
        }
    }

    claim every exit in @started.exits { is_real(exit, old @started) }

    // When the last job is reported, one that was waiting for room takes its place.
    claim if result is :ended(_) { @waiting.is_empty() or not @started.is_empty() }

    exit = @started.next_exit() else return :canceled
    unit = exit.job.unit
    var outcome = outcomes.judge(exit, @fill_gaps is not none)
    if outcome is :finished(_)
        and @started.watch_during(() => @sources.first_changed(unit)) is some(name) {
      outcome = :failed("{name} changed during the batch")
    }

    @start_waiting()
    :ended(Ended { job: exit.job, outcome })
  }
}

// Starts as many of the waiting jobs as the system has room for, oldest first.
fn Processes.start_waiting(edit self) {
  // No job is forgotten, and none is left waiting unless there's another to be reported.
  claim every job in old @waiting { @waiting.has(job) or @started.has(job) }
  claim @waiting.is_empty() or not @started.is_empty()
  claim every exit in @started.exits { is_real(exit, old @started) }

  // Once a unit has begun, it rests on the same snapshots, even if its first piece is split.
  claim every unit, files in old @sources.rests_on { @sources.rests_on.get(unit) == files }

  // The simulator may be a script. In a tree, stopping it also stops whatever it started.
  options = exec.Start { output: :pipe, error: :pipe, group: :tree(0s) }
  while not @waiting.is_empty() {
    invariant every job in old @waiting { @waiting.has(job) or @started.has(job) }

    unit = @waiting[0].unit
    first_look = if @sources.rests_on.has(unit) {
      none
    } else {
      @started.watch_during(() => @sources.first_look(unit))
    }

    command = @command(@waiting[0])
    child = @started.watch_during(() => exec.start(command, options))

    // The others may be using all the open files or processes, which isn't this job's fault.
    if child is :failed(cause) and cause.is_transient() and not @started.is_empty() { return }

    if first_look is some(files) { @sources.begin(unit, files) }
    @started.add(@waiting.remove(0), child, @time_limit)
  }
}

fn Processes.command(self, job: Job) -> Command {
  unit = system.decode_file_name(job.unit.bytes)
  span = "{job.piece.span}"

  // An option with an empty list is left out.
  var oil = List<Text>(), winding = List<Text>(), fill = List<Text>()
  if job.piece.start is some(start) { (oil, winding) = (["{start.oil_c}"], ["{start.winding_c}"]) }
  if @fill_gaps is some(minutes) { fill = ["{minutes}"] }

  "{@program} simulate --unit={any_argument(unit)} --span={any_argument(span)} --oil-c={any_argument(oil)} --winding-c={any_argument(winding)} --fill-gaps={any_argument(fill)} {any_argument(@sources.fleet_folder)}"
}

// Judges a piece by how its process exited, and by what it printed.
import ./chain { Outcome }
import ./protocol
import ./started { Exit, max_output_bytes }

pub fn judge(exit: Exit, is_filling: Bool) -> Outcome {
  // Whatever a process printed, it counts only if the process then exited successfully.
  claim if result is :finished(_) { exit.status is :exited(0) }
  claim if result is :too_slow { exit.status is :timed_out }

  // What counts is the process's own answer for this job, and a good answer is never thrown away.
  spec is_flood = exit.printed.output.size > 1024 * 1024
  claim if exit.status is :exited(0)
      and not is_flood
      and protocol.read_answer(
        exit.job.unit, exit.job.piece.span, exit.printed.output, is_filling,
      ) returns run {
    result == :finished(run)
  } else if exit.status is :timed_out and not is_flood {
    result is :too_slow
  } else {
    result is :failed(_)
  }

  Exit { job, status, printed } = exit
  if printed.output.size > max_output_bytes { return :failed("it printed too much") }
  ending: Text = match status {
    :exited(0) => {
      run = protocol.read_answer(job.unit, job.piece.span, printed.output, is_filling) catch e {
        return :failed("{e}")
      }

      return :finished(run)
    }
    :timed_out => return :too_slow
    :exited(code) => "exit code {code}"
    :killed(signal) => "killed by signal {signal}"
    :not_runnable => "the simulator isn't a program"
    :failed(cause) => "the simulator didn't start: {cause}"
    :needs_terminal => "it asked for the terminal"
    :too_large | :canceled => "it was stopped"
  }

  errors = printed.errors.utf8_lossy()
  :failed(if errors.trim().lines().last() is some(line) { "{ending}: {line}" } else { ending })
}

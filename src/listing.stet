// Plays a reel as text, with a line for each frame and then the report.
import io
import ./binomial { known_minimum, slot_count }
import ./exit_code
import ./grids { GridNumber }
import ./printer { Print }
import ./reel { Reel }
import ./report { Tally }
import ./signals

// It asks whether its lines have been written after this many steps. Asking takes a write, which
// would slow a small bath down if it came after every line.
const steps_per_check = 100

// How often the output has been checked, leaving out the extra check before a print.
spec fn regular_checks() -> Int { Stdout.flush.calls.size - Print.make.calls.size }

// Whether the checks of the output have kept up with the steps, and found nothing lost.
spec fn is_output_sound(reel: Reel) -> Bool {
  reel.schedule.steps_taken < steps_per_check * (regular_checks() + 1)
    and every Stdout.flush returned outcome { outcome is :done }
}

// Lists a whole run, and returns the exit code.
pub fn play(take reel: Reel, take print: Print) -> u8 {
  spec steps = (old reel).schedule.last_frame
  spec series = (old reel).series
  spec is_wanted = (old print) is :owed(_)
  proved require reel.shown() == 0 and print is :unwanted | :owed(_)

  // It only gives up if output was lost, and then it doesn't exit with 0.
  claim (result != exit_code.output_lost)
    == every Stdout.flush returned outcome { outcome is :done }

  // There's a line for each frame each way, and then the report, which has the minimum.
  claim if result != exit_code.output_lost { Console.print.calls.size == 2 * (steps + 1) + 1 }
  claim before report.frame_lines(_, frames) {
    every i in 0..frames.size { frames[i].comes_after(Console.print.calls.size + i, steps) }
  }

  claim before Tally.summary(tally) {
    tally.is_complete and tally.steps_taken == known_minimum(steps + 1, slot_count)
  }

  // A print is made once, of this run, when the reel has got to the last frame and before that's
  // listed. It only exits with 0 if any print was saved.
  claim Print.make.calls.size <= 1 and if not is_wanted { printer.save never called }
  claim before Print.make(_, contents) {
    last printer.contents_for returned made and made == contents
  }

  claim before printer.contents_for(printed, grid) { printed.is_last_frame(grid) }
  claim before printer.contents_for(printed) {
    printed.series == series and printed.schedule.last_frame == steps and printed.shown() > steps
  }

  claim before Console.print(_) {
    if is_wanted and Console.print.calls.size >= steps { printer.save called }
  }

  claim if result != exit_code.output_lost {
    result == if not is_wanted or printer.save returned _ { 0 } else { 1 }
  }

  // It only works on while its lines are getting through, and never leaves the reel to go through
  // a stretch on its own.
  claim before Reel.next_frames(asked) { is_output_sound(asked) and asked.schedule.is_ready() }
  claim before Reel.move_toward_next(asked) { is_output_sound(asked) }

  var next_check = steps_per_check
  loop {
    invariant reel.schedule.last_frame == steps and Console.print.calls.size == reel.shown()
    invariant next_check == steps_per_check * (regular_checks() + 1)
    invariant every Stdout.flush returned outcome { outcome is :done }
    invariant reel.series == series and (print is :unwanted) == not is_wanted
    invariant (print is :owed(_)) == (is_wanted and reel.shown() <= steps)
    invariant Print.make.calls.size == if print is :saved | :lost { 1 } else { 0 }
    invariant (print is :saved | :lost) == (printer.save called)
    invariant (print is :saved) == (printer.save returned _)

    if reel.schedule.steps_taken >= next_check {
      if Stdout.flush() is not :done { return report_lost_output() }
      next_check += steps_per_check
    } else if not reel.schedule.is_ready() {
      reel.move_toward_next()
    } else {
      frames = reel.next_frames()
      if frames.is_empty() { break }
      if print is :owed(_) and reel.turn_among(frames) is some(grid) {
        if not print_between_lines(edit print, reel, grid) { return report_lost_output() }
      }

      for line in report.frame_lines(reel, frames) { Console.print(line) }
    }
  }

  Console.print(Tally.of(reel).summary())
  print.exit_code()
}

// A signal in the middle of the save would leave its temporary file behind. So would a closed pipe,
// if there were lines still to be written. Returns false if any of those were lost.
fn print_between_lines(edit print: Print, reel: Reel, grid: GridNumber) -> Bool {
  flushed = Stdout.flush()
  signals.put_off(() => print.make(printer.contents_for(reel, grid)))
  flushed is :done
}

// If output is lost after the last check, the runtime gives this message and this code itself.
fn report_lost_output() -> u8 {
  // The other claims go by the code's name, so this one gives the number that README.md does.
  claim result == 101

  io.report(exit_code.output_lost, "The program couldn't write its standard output.")
}

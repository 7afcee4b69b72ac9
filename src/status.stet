// The two lines under the bath: a timeline that shows where the snapshots are, and the counts.
import ./binomial { slot_count }
import ./reel { Reel }
import ./schedule { Direction, Schedule }
import ./strokes

pub const rows = 2

// The most bytes that one of the timeline's marks takes. A text that's given its room at once
// always takes the same size of block, where one that grew would leave the heap with some of every
// size.
const most_per_column = 3

// Draws both lines under a bath of this many rows and columns. The caption may be wider than that.
pub fn lines(
  reel: Reel,
  direction: Direction,
  is_paused: Bool,
  bath_rows: Int,
  bath_columns: Size,
  columns: Size,
) -> Text {
  var text = ""
  text.reserve(rows * most_per_column * bath_columns)
  text.add("\x1b[{bath_rows + 1}H{timeline(reel.schedule, bath_columns)}")
  text.add("\x1b[{bath_rows + 2}H\x1b[K{caption(reel, direction, is_paused, columns)}")
  text
}

// The working frame is a dot and each snapshot is a diamond. The line is solid up to the dot.
fn timeline(schedule: Schedule, columns: Int) -> Text {
  require columns >= 1

  here = column_of(schedule.working, schedule.last_frame, columns)
  var line = "", drawn = 0
  line.reserve(most_per_column * columns)

  // The snapshots are in order, and none is past the working frame.
  for frame in schedule.snapshots {
    column = column_of(frame, schedule.last_frame, columns)
    if drawn <= column < here {
      for _ in drawn..column { line.add("─") }
      line.add("◆")
      drawn = column + 1
    }
  }

  for _ in drawn..here { line.add("─") }
  line.add("●")
  for _ in here + 1..columns { line.add("·") }
  line
}

fn column_of(frame: Int, last_frame: Int, columns: Int) -> Int {
  if last_frame == 0 { 0 } else { frame * (columns - 1) / last_frame }
}

// It's all ASCII, so it can be cut to fit at any byte.
fn caption(reel: Reel, direction: Direction, is_paused: Bool, columns: Size) -> Text {
  schedule = reel.schedule
  (arrow, prefix) = match direction {
    :forwards => (">>", "")
    :backwards => ("<<", "un")
  }

  // A frame is named for the step that made it.
  action = if schedule.working == 0 {
    "still"
  } else {
    "{prefix}{strokes.tool_at(reel.series, schedule.working - 1).verb}"
  }

  last = "{schedule.last_frame}"
  parts = [
    "{arrow} {"{schedule.working}".pad_start(last.size)}/{last} {action.pad_end(10)}",
    "slots {schedule.snapshots.size}/{slot_count}",
    "steps {schedule.steps_taken.with_commas().pad_end(5)}",
    if is_paused { "[space] play [.] next [q] quit" } else { "[space] pause [q] quit" },
  ]

  parts.join("  ").first_bytes(columns)
}

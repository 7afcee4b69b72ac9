import ./bath { Shape }
import ./helpers { seeded }
import ./pattern { Pattern }
import ./recipe { Instruction, Recipe }
import ./stirrer { Bands }
import ./strokes { Series }

fn reel_after(frames: Int, steps: Int, series: Series = seeded(1)) -> Reel {
  shape = Shape { columns: 1, rows: 1 }
  var reel = Reel.new(Pattern.sprinkled(shape, 1), series, steps, Bands { shape, rows: 1 })
  for _ in 0..frames { _ = reel.next() }
  reel
}

test "the timeline shows the snapshots being taken and used up" {
  expect timeline(reel_after(1, 8).schedule, 9) == "●········"
  expect timeline(reel_after(4, 8).schedule, 17) == "◆─◆─◆─●··········"
  expect timeline(reel_after(9, 8).schedule, 9) == "◆◆◆◆◆◆◆◆●"
  expect timeline(reel_after(16, 8).schedule, 9) == "◆◆●······"
}

test "the timeline fits one frame, or one column" {
  expect timeline(reel_after(1, 0).schedule, 3) == "●··"
  expect timeline(reel_after(5, 8).schedule, 1) == "●"
}

test "the caption gives the frame, the stroke and the counts, and is cut to fit" {
  expect caption(reel_after(1, 20), :forwards, false, 80)
    == ">>  0/20 still       slots 1/8  steps 0      [space] pause [q] quit"
  expect caption(reel_after(22, 20), :backwards, true, 80)
    == "<< 20/20 undropping  slots 8/8  steps 20     [space] play [.] next [q] quit"
  expect caption(reel_after(1, 20), :forwards, false, 8) == ">>  0/20"
}

test "the caption names the recipe's tool for the step that made the frame" {
  recipe =
    Recipe.new([Instruction { tool: :rake, steps: 2 }, Instruction { tool: :comb, steps: 1 }])
  actions = List.filled_by(10, shown => {
    reel = reel_after(shown + 1, 4, Series { seed: 1, recipe })
    line = caption(reel, if shown < 5 { :forwards } else { :backwards }, false, 17)
    Text(line[7..].trim())
  })

  expect actions[..5] == ["still", "raking", "raking", "combing", "raking"]
  expect actions[5..] == ["unraking", "uncombing", "unraking", "unraking", "still"]
}

fn plain_timeline(schedule: Schedule, columns: Int) -> Text {
  here = column_of(schedule.working, schedule.last_frame, columns)
  var marks = List.filled_by(columns, column => if column < here { "─" } else { "·" })
  for frame in schedule.snapshots { marks[column_of(frame, schedule.last_frame, columns)] = "◆" }
  marks[here] = "●"
  marks.join("")
}

type FewSteps = Int where 0 <= it <= 60
type FewColumns = Int where 1 <= it <= 90

test "the timeline is the plain version's at every move" (steps: FewSteps, columns: FewColumns) {
  var schedule = Schedule.new(steps)
  while schedule.next() is not none {
    expect timeline(schedule, columns) == plain_timeline(schedule, columns)
  }
}

type FewSteps = Int where 1 <= it <= 5
type FewStrokes = List<(Tool?, FewSteps)> where 1 <= it.size <= 8

test "each step has the cue that it gets by going through the strokes" (strokes: FewStrokes) {
  recipe = Recipe.new(strokes.map(((tool, steps)) => Instruction { tool, steps }))
  var step = 0, number = 0
  for _ in 0..3 {
    for instruction in recipe.instructions {
      for age in 0..instruction.steps {
        expect recipe.cue_at(step) == Cue { number, age, instruction }
        step += 1
      }

      number += 1
    }
  }

  expect step == 3 * recipe.length()
}

test "with no recipe, there are a thousand steps and a stroke every forty" (step: u32) {
  expect Recipe.usual().length() == 1000
  expect Recipe.usual().cue_at(step)
    == Cue { number: step / 40, age: step % 40, instruction: Instruction {} }
}

test "the strokes are still counted at the end of the longest run" {
  last = Int(u32.max_value()) - 1
  expect Recipe.new([Instruction { steps: 1 }]).cue_at(last).number == last
}

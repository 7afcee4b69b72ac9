// Why a search of one lap's starts finds the stroke that going through them all would.
part of recipe

proof fn starts_repeat(recipe: Recipe, lap: Int, index: Int) {
  spec count = recipe.instructions.size

  require lap >= 0 and 0 <= index <= count

  claim recipe.start_of(lap * count + index) == lap * recipe.starts[count] + recipe.starts[index]

  decreases lap * (count + 1) + index

  if index > 0 {
    starts_repeat(recipe, lap, index - 1)
  } else if lap > 0 {
    starts_repeat(recipe, lap - 1, count)
  }
}

pub spec fn Recipe.begins_like(self, other: Recipe, count: Size) -> Bool {
  count <= @instructions.size
    and count <= other.instructions.size
    and @instructions[..count] == other.instructions[..count]
}

pub proof fn earlier_cues_stay(a: Recipe, b: Recipe, count: Size, step: Int) {
  require a.begins_like(b, count) and 0 <= step < a.start_of(count)

  claim a.cue_at(step) == b.cue_at(step)

  (in_a, in_b) = (a.cue_at(step).number, b.cue_at(step).number)
  starts_rise(a, count, in_a)
  starts_agree(a, b, count, in_b)
  starts_rise(a, in_a + 1, in_b)
  starts_rise(a, in_b + 1, in_a)
}

proof fn starts_agree(a: Recipe, b: Recipe, count: Size, number: Int) {
  require a.begins_like(b, count) and number <= count

  claim a.start_of(number) == b.start_of(number)
}

proof fn starts_rise(recipe: Recipe, earlier: Int, later: Int) {
  claim if earlier <= later { recipe.start_of(earlier) <= recipe.start_of(later) }
}

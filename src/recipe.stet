// The strokes that a run is asked for, and which of them each step belongs to.
part proofs/recipe

import ./bath { Ink }
import ./schedule { Steps }
import ./strokes { Tool }

pub const usual_length = 40

pub type Length = Int where 1 <= it <= 10_000

// A percentage of the square root of the bath's area.
pub type MarkSize = Int where 3 <= it <= 50

// A place is this far across and down from the top left.
pub type Percent = Int where 0 <= it <= 99
pub data Place { x: Percent, y: Percent }

// These are as seen on the screen.
pub type Way = left | right | up | down | clockwise | counterclockwise

pub fn Way.is_turn(self) -> Bool { self is :clockwise | :counterclockwise }

pub fn Way.suits(self, tool: Tool?) -> Bool {
  if @is_turn() { tool is some(:whirl | :eddies) } else { tool is some(:rake | :comb | :stylus) }
}

// What a recipe says about one stroke. Whatever is none is left to the seed.
pub data Instruction {
  tool: Tool? = none,
  way: Way? = none,
  place: Place? = none,
  size: MarkSize? = none,
  ink: Ink? = none,
  steps: Length = usual_length,
} where (way?.suits(tool) else true) and (ink is none or tool == :dropper)

pub type Recipe {
  pub readonly instructions: List<Instruction>,
  pub readonly is_clear: Bool,  // whether the starting picture is bare paper
  starts: List<Steps>,
}
  // `starts` has the step at which each instruction first begins, and then the recipe's length.
  claim @instructions.size >= 1 and @starts.size == @instructions.size + 1 and @starts[0] == 0
  claim every i in 0..@instructions.size { @starts[i + 1] == @starts[i] + @instructions[i].steps }

pub fn Recipe.new(take instructions: List<Instruction>, is_clear: Bool = false) -> Recipe {
  require instructions.size >= 1
  claim result.instructions == old instructions and result.is_clear == is_clear

  var starts: List<Steps> = [0]
  for i, instruction in instructions { starts.push(starts[i] + instruction.steps) }
  Recipe { instructions, is_clear, starts }
}

// A run that's given no recipe has a thousand steps, and leaves everything to the seed.
pub fn Recipe.usual() -> Recipe { Recipe.new(List.filled(1000 / usual_length, Instruction {})) }

// What it says about the stroke that has `number` others before it in the run.
pub spec fn Recipe.instruction(self, number: Int) -> Instruction {
  @instructions[number.floor_mod(@instructions.size)]
}

// How many steps those others take.
pub spec fn Recipe.start_of(self, number: Int) -> Int {
  claim result >= max(number, 0)

  if number <= 0 { 0 } else { @start_of(number - 1) + @instruction(number - 1).steps }
}

pub fn Recipe.length(self) -> Steps {
  claim result == @start_of(@instructions.size) and result >= 1

  @starts[@instructions.size]
}

// A step's place in the run. Its stroke has `number` others before it, and has lasted `age` steps.
pub data Cue { number: Int, age: Int, instruction: Instruction }

// A run that's longer than the recipe goes through it again.
pub fn Recipe.cue_at(self, step: Int) -> Cue {
  require step >= 0
  claim never panics
  claim result.number >= 0 and result.instruction == @instruction(result.number)
  claim step == @start_of(result.number) + result.age and 0 <= result.age < result.instruction.steps

  (lap, offset) = (step / @length(), step % @length())
  index = @starts.partition_point(start => start <= offset) - 1
  proof starts_repeat(self, lap, index)
  Cue {
    number: lap * @instructions.size + index,
    age: offset - @starts[index],
    instruction: @instructions[index],
  }
}

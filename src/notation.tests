import random

test "the nonpareil is three strokes" {
  text = """
    rake right at 50,50 size 10 steps 120
    rake left at 50,56 size 10 steps 120  # and back
    comb down size 7 steps 80
    """

  expect parse(text) == Recipe.new([
    Instruction { tool: :rake, way: :right, place: Place { x: 50, y: 50 }, size: 10, steps: 120 },
    Instruction { tool: :rake, way: :left, place: Place { x: 50, y: 56 }, size: 10, steps: 120 },
    Instruction { tool: :comb, way: :down, size: 7, steps: 80 },
  ])
}

fn written(instruction: Instruction, edit rng: random.Rng) -> Text {
  var details = List<Text>()
  if instruction.way is some(way) { details.push(way.name) }
  if instruction.place is some(place) { details.push("at {place.x},{place.y}") }
  if instruction.size is some(size) { details.push("size {size}") }
  if instruction.ink is some(ink) {
    details.push("ink {"paper dark cool warm bright".words().list()[ink]}")
  }

  if instruction.steps != 40 or rng.chance(0.5) { details.push("steps {instruction.steps}") }
  rng.shuffle(edit details)

  line = " {instruction.tool?.name else "any"} {details.join(" ")}"
  ending = ["\n", "\r\n", "#steps 0\n", " # clear # é\r\n\r\n", "\n \t\n"][rng.below(5)]
  line.replace(" ", [" ", "\t", " \t "][rng.below(3)]) + ending
}

type Instructions = List<Instruction> where it.size >= 1

test "a recipe reads back the same, in any order and with any spacing" (
  instructions: Instructions,
  is_clear: Bool,
  seed: u64,
) {
  var rng = random.new(seed), text = Text(if is_clear { "# first\n\tclear # it\r\n" } else { "" })
  for instruction in instructions { text.add(written(instruction, edit rng)) }
  expect parse(text) == Recipe.new(instructions, is_clear)
}

test "each number may be at either of its limits, or have leading zeros" {
  expect parse("any at 0,99 size 3 steps 10000\nany at 099,00 size 050 steps 01").instructions == [
    Instruction { place: Place { x: 0, y: 99 }, size: 3, steps: 10_000 },
    Instruction { place: Place { x: 99, y: 0 }, size: 50, steps: 1 },
  ]
}

test "a byte-order mark is ignored, and so is a comment that isn't UTF-8" {
  expect parse(concat(["\u{feff}any # caf", [u8(0xe9)], "\nany"])).instructions.size == 2
}

test "a comment may have any other bytes, and a rare line end that hides no stroke" {
  bytes = List.filled_by(256, byte => u8(byte)).filter(byte => byte is not '\n' | '\r')
  expect parse(concat(["any #", bytes, "\n# comb\x0c\n# a\u{2028}# comb\x0bit"])) == parse("any")
}

test "a way is only for the tools that can go that way" {
  tool = each("rake", "comb", "stylus", "whirl", "eddies", "dropper", "any")
  way = each("left", "right", "up", "down", "clockwise", "counterclockwise")
  tools = if way.ends_with("wise") { "a whirl or eddies" } else { "a rake, comb or stylus" }
  if tools.contains(tool) {
    expect parse("{tool} {way}").instructions[0].way?.name == way
  } else {
    expect parse("{tool} {way}") fails Refusal { line: 1, reason: "only {tools} can go {way}" }
  }
}

const bad_lines: List<(Text, List<Text>)> = [
  ("\"Rake\" isn't a tool", ["Rake"]),
  ("\"{"x".repeat(40)}...\" isn't a tool", ["x".repeat(41), "x".repeat(999)]),
  ("\"left\" isn't a tool", ["left rake"]),
  ("a CR has to have an LF after it", ["rake\rcomb", "\rrake", "# a\rb", "rake #\r\r"]),
  ("only an LF ends a comment, so \"comb\" would be lost", ["rake # x\u{2028}comb left"]),
  ("\"rake\x0cleft\" isn't a tool", ["rake\x0cleft"]),
  ("\"comb\" isn't a way, or at, size, ink or steps", ["rake comb", "rake size 5 comb left"]),
  ("\"clear\" isn't a way, or at, size, ink or steps", ["rake clear"]),
  ("a stroke only goes one way", ["rake left left", "rake left size 5 up"]),
  ("at is given twice", ["any at 1,1 at 1,1"]),
  ("size is given twice", ["any size 5 steps 5 size 6"]),
  ("steps is given twice", ["any steps 40 steps 40"]),
  ("ink is given twice", ["dropper ink dark ink cool"]),
  ("only a dropper takes ink", ["comb ink warm", "any ink dark"]),
  (
    "ink takes paper, dark, cool, warm or bright",
    ["ink", "ink red", "ink 1"].map(it => "dropper {it}"),
  ),
  (
    "at takes X,Y, each from 0 to 99",
    ["", "5", "5,", ",5", "5, 5", "5,5,5", "100,0", "0,100", "-0,0"].map(place => "any at {place}"),
  ),
  (
    "size takes a number from 3 to 50",
    ["", "# 5", "2", "51", "+5", "5.0", "5%", "٥", "left"].map(size => "rake size {size}"),
  ),
  (
    "steps takes a number from 1 to 10000",
    ["", "0", "10001", "1,000", "1_0", "18446744073709551617"].map(steps => "any steps {steps}"),
  ),
  ("clear has to be alone on its line", ["clear rake", "clear clear"]),
  ("clear has to come before any stroke", ["clear"]),
]

test "the first bad line is refused by its number, counting every line" {
  for (reason, lines) in bad_lines {
    for line in lines {
      expect parse("# one\r\n\nany\n{line}\nworse\n") fails Refusal { line: 4, reason }
    }
  }

  expect parse("clear\nclear\nany") fails Refusal { line: 2, reason: "clear is given twice" }
  expect parse("any\nany\r") fails Refusal { line: 2, reason: "a CR has to have an LF after it" }
}

test "a recipe needs a stroke" {
  text = each("", "\n", " \t\r\n", "# any", "clear\n# no strokes\n")
  expect parse(text) fails Refusal { line: none, reason: "the recipe has no strokes" }
}

// These are all that Unicode has, and two that a careless conversion leaves.
table LineEnd         | text: Str  | is_accepted: Bool {
  lf                  | "\n"       | true
  cr_lf               | "\r\n"     | true
  cr                  | "\r"       | false
  lf_cr               | "\n\r"     | false
  cr_cr_lf            | "\r\r\n"   | false
  vertical_tab        | "\x0b"     | false
  form_feed           | "\x0c"     | false
  next_line           | "\u{85}"   | false
  line_separator      | "\u{2028}" | false
  paragraph_separator | "\u{2029}" | false
}

table Line         | text: Str            | strokes: Int {
  blank            | ""                   | 0
  comment          | "# mine"             | 0
  stroke           | "rake left"          | 1
  commented_stroke | " any\tsteps 2 # é " | 1
  bare_hash        | "comb#"              | 1
}

test "however its lines end, a recipe is refused or has every stroke" (
  lines: List<(Line, LineEnd)>,
) {
  text = "whirl\n" + lines.map(((line, end)) => "{line.text}{end.text}").join("")
  recipe = parse(text) catch _ {
    expect lines.any(((_, end)) => not end.is_accepted)
    return
  }

  expect recipe.instructions.size == 1 + lines.sum(((line, _)) => line.strokes)
}

test "no line end in a comment hides the line after it" {
  (end, next) = (each(LineEnd.all).text, each("comb", "\tany steps 2", "dropper# x", "clear"))
  gap = each("", "{end}# y")
  recipe = parse("# x{gap}{end}{next}\nrake") catch _ { return }
  expect recipe == parse("{next}\nrake")
}

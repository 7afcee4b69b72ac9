// Reads a recipe from its file, which has a line such as "comb down size 7 steps 80" for each
// stroke.
import cli
import io
import ./bath { Ink }
import ./recipe { Instruction, Length, MarkSize, Percent, Place, Recipe, Way }
import ./strokes { Tool }

// A stroke takes at least four bytes, so no recipe of this size has more steps than a run may.
const max_bytes = 1_000_000

// Lines are counted from 1. There's none if the fault is the whole file's.
pub data Refusal { line: Int?, reason: Text }

pub fn Refusal.message(self, file_name: Str) -> Text {
  if @line is some(number) { "{file_name}:{number}: {@reason}" } else { "{file_name}: {@reason}" }
}

type BadLine { reason: Text }

// A file that isn't a recipe at all may have a very long word, so a message only quotes this much.
const most_quoted = 40

const blanks = ascii_set(" \t")
const other_line_ends = ["\x0b", "\x0c", "\u{85}", "\u{2028}", "\u{2029}"]
const ink_names = ["paper", "dark", "cool", "warm", "bright"]

pub fn read_recipe(file: cli.FileOrDash) -> Recipe {
  text = io.reader_or_stdin(file.path()).read_all(max_bytes) catch e {
    reason = if e.reason is :too_large {
      "the recipe is over {max_bytes.with_commas()} bytes"
    } else {
      "{e.reason}"
    }

    fail Refusal { line: none, reason }
  }

  parse(text)
}

pub fn parse(text: [u8]) -> Recipe {
  require text.size <= max_bytes

  // A comment needn't be UTF-8.
  decoded = text.utf8_lossy()
  var instructions = List<Instruction>(), is_clear = false
  for index, line in decoded.lines() {
    words = words_of(line)
    {
      check_line_ends(line)
      match words[..] {
        [] => {}
        ["clear"] => {
          if is_clear { fail BadLine { reason: "clear is given twice" } }
          if instructions.size > 0 {
            fail BadLine { reason: "clear has to come before any stroke" }
          }

          is_clear = true
        }
        ["clear", ..] => fail BadLine { reason: "clear has to be alone on its line" }
        [first, ..] => instructions.push(parse_stroke(first, words[1..]))
      }
    } catch BadLine(bad) {
      fail Refusal { line: index + 1, reason: bad.reason }
    }
  }

  if instructions.is_empty() {
    fail Refusal { line: none, reason: "the recipe has no strokes" }
  }

  Recipe.new(instructions, is_clear)
}

fn words_of(line: Str) -> List<Str> {
  line.cut('#').0.split_in(blanks).filter(word => not word.is_empty())
}

// Only an LF ends a line, but an editor may show another as ending where a comment runs on.
fn check_line_ends(line: Str) {
  if line.has('\r') { fail BadLine { reason: "a CR has to have an LF after it" } }

  var comment = Text(line.cut('#').1 else return)
  for end in other_line_ends { comment = comment.replace(end, "\n") }
  for hidden in (comment.cut('\n').1 else return).lines() {
    first = words_of(hidden).first() else continue
    if first is "any" | "clear" or Tool.from_name(first) is not none {
      fail BadLine { reason: "only an LF ends a comment, so {quoted(first)} would be lost" }
    }
  }
}

fn parse_stroke(name: Str, details: [Str]) -> Instruction {
  tool = Tool.from_name(name)
  if tool is none and name != "any" { fail BadLine { reason: "{quoted(name)} isn't a tool" } }

  var instruction = Instruction { tool }, given = List<Str>(), at = 0
  while details.get(at) is some(word) {
    if Way.from_name(word) is some(way) {
      if not way.suits(tool) { fail BadLine { reason: who_may_go(way) } }
      if instruction.way is not none { fail BadLine { reason: "a stroke only goes one way" } }
      instruction.way = way
      at += 1
    } else {
      if given.has(word) { fail BadLine { reason: "{word} is given twice" } }
      add_detail(edit instruction, word, details.get(at + 1) else "")
      given.push(word)
      at += 2
    }
  }

  instruction
}

fn quoted(word: Str) -> Text {
  "\"{word.first_bytes(most_quoted)}{if word.size > most_quoted { "..." } else { "" }}\""
}

fn who_may_go(way: Way) -> Text {
  tools = if way.is_turn() { "a whirl or eddies" } else { "a rake, comb or stylus" }
  "only {tools} can go {way.name}"
}

// `value` is empty if the line ends without one.
fn add_detail(edit instruction: Instruction, name: Str, value: Str) {
  match name {
    "at" => instruction.place = parse_place(value)
      else fail BadLine { reason: "at takes X,Y, each from 0 to 99" }
    "size" => instruction.size = parse_size(value)
      else fail BadLine { reason: "size takes a number from 3 to 50" }
    "steps" => instruction.steps = parse_length(value)
      else fail BadLine { reason: "steps takes a number from 1 to 10000" }
    "ink" => {
      if instruction.tool != :dropper { fail BadLine { reason: "only a dropper takes ink" } }
      instruction.ink = ink_names.find(value)
        else fail BadLine { reason: "ink takes paper, dark, cool, warm or bright" }
    }
    else => fail BadLine { reason: "{quoted(name)} isn't a way, or at, size, ink or steps" }
  }
}

fn parse_place(text: Str) -> Place? {
  (x, y) = text.cut(',')
  Place { x: try parse_percent(x), y: try parse_percent(try y) }
}

fn parse_percent(text: Str) -> Percent? { Percent.of(try text.parse_digits(10)) }
fn parse_size(text: Str) -> MarkSize? { MarkSize.of(try text.parse_digits(10)) }
fn parse_length(text: Str) -> Length? { Length.of(try text.parse_digits(10)) }

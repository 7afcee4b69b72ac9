// marbling [OPTIONS]
//
// Reads the options and any recipe, plays the reel on the terminal or lists it, takes any print,
// and reports how many steps it took.
import cli
import cores
import file_details
import io
import system
import terminal
import ./bath { Shape, Side, max_side }
import ./exit_code
import ./listing
import ./notation
import ./palette { Palette }
import ./pattern { Pattern }
import ./player
import ./printer { Print }
import ./recipe { Recipe }
import ./reel { Reel }
import ./schedule { Steps }
import ./session
import ./signals { FatalSignals }
import ./status
import ./stirrer { Bands }
import ./strokes { Series }

type Rate = Int where 1 <= it <= 1000

// Swirls ink, and then plays the swirls backwards from eight snapshots.
data Options {
  steps: Steps?,            // how many steps to stir for, if not 1000 or the recipe's length
  recipe: cli.FileOrDash?,  // stir a recipe, of lines such as "comb down size 7 steps 80"
  print: cli.File?,         // save the finished marbling as a picture, whose name ends in .png
  seed: u64?,               // repeat a marbling, where the default is a new one
  columns: Side?,           // the bath's width, if it's not to fill the terminal
  rows: Side?,              // the bath's height
  fps: Rate = 40,           // the limit on frames per second
  fast: Bool,               // play without pauses
  list: Bool,               // list each frame's fingerprint instead of drawing it, as in a pipe
}

Options is cli.Cli {
  steps as "-n --steps N",
  seed as "-s --seed N",
  recipe as "--recipe FILE",
  print as "--print FILE",
  fast as "-f --fast"
}

// A seed that the program picks is short enough to type again.
const fresh_seeds = 1_000_000

// A listing assumes this terminal, so that it's the same wherever it's made.
const usual_window = (80, 24)

// Writing to the terminal, and its reading, keep about this many cores busy. If the stirring used
// them too, every step would wait for whichever band had been interrupted.
const cores_for_terminal = 2

// No file is changed but by a print's save, which replaces it whole. `with_parent` is only how the
// print's folder is looked for.
claim never uses files except [files.read, file_details.with_parent, printer.save]
claim never uses printer.save except [Print.make]
claim never uses Print.make except [listing.play, player.Player.move_on_and_save]
claim never uses player.Player.move_on_and_save except [player.Player.show_frames]

fn refuse(message: Str) -> u8 { io.report(exit_code.refused, system.unquoted_line(message)) }

fn choose_seed(options: Options) -> u64 { options.seed else u64(Random.below(fresh_seeds)) }

fn run_length(options: Options, recipe: Recipe) -> Steps { options.steps else recipe.length() }

fn print_for(options: Options) -> Print {
  if options.print is some(file) { :owed(file) } else { :unwanted }
}

fn new_reel(options: Options, recipe: Recipe, seed: u64, window: (Int, Int)) -> Reel {
  claim result.series.seed == seed and result.series.recipe == recipe
  claim result.schedule.last_frame == run_length(options, recipe) and result.shown() == 0

  // No stroke has a say in the starting picture.
  claim result.grids.start
    == if recipe.is_clear {
      Pattern.bare(result.shape())
    } else {
      Pattern.sprinkled(result.shape(), seed)
    }

  shape = Shape {
    columns: options.columns else window.0.clamp(1, max_side),
    rows: options.rows else (window.1 - status.rows).clamp(1, max_side),
  }

  Reel.new(
    if recipe.is_clear { Pattern.bare(shape) } else { Pattern.sprinkled(shape, seed) },
    Series { seed, recipe },
    run_length(options, recipe),
    Bands.for_cores(shape, cores.count()),
  )
}

fn list_frames(options: Options, recipe: Recipe) -> u8 {
  // The listing's own claims are about the reel and the print that it's given. Nothing is added to
  // its lines, and its exit code is passed on.
  claim never uses Console.print except [listing.play]
  claim listing.play.calls.size == 1 and last listing.play returned code and code == result
  claim before listing.play(reel, print) {
    reel.series.recipe == recipe
      and reel.schedule.last_frame == run_length(options, recipe)
      and (print is :owed(_)) == (options.print is not none)
  }

  listing.play(new_reel(options, recipe, choose_seed(options), usual_window), print_for(options))
}

fn draw_frames(options: Options, recipe: Recipe, fatal: FatalSignals) -> u8 {
  // Keys come from the terminal even if standard input is redirected.
  if not Terminal.is_terminal(:input) { _ = terminal.take_over_input() }

  window = if Terminal.size(:output) is :ok(columns, rows) { (columns, rows) } else { usual_window }
  seed = choose_seed(options)
  palette = Palette.for_terminal(seed, terminal.palette(:output))
  frame_time = if options.fast { none } else { 1s / options.fps }
  cores.at_most(max(cores.count() - cores_for_terminal, 1))
  reel = new_reel(options, recipe, seed, window)
  (ending, tally, print) = session.play(reel, print_for(options), palette, frame_time, fatal)
  Console.print(tally.summary())
  if ending is :interrupted { signals.interrupt() }
  if ending is :interrupted | :cut_off { exit_code.interrupted } else { print.exit_code() }
}

fn main() -> u8 {
  // A recipe is read once, and nothing is shown unless it's accepted.
  claim notation.read_recipe.calls.size <= 1
  claim before notation.read_recipe(_) { list_frames never called and draw_frames never called }
  claim if succeeds and notation.read_recipe failed {
    result == 2 and list_frames never called and draw_frames never called
  }

  // Nor is anything shown or saved if the print's file is refused.
  claim if succeeds and printer.objection_to returned some(_) {
    result == 2
      and list_frames never called
      and draw_frames never called
      and printer.save never called
  }

  options = cli.read<Options>("marbling") catch e { return cli.report(e) }
  if options.print is some(file) and printer.objection_to(file) is some(reason) {
    return refuse("{file.text()}: {reason}")
  }

  recipe = if options.recipe is some(file) {
    notation.read_recipe(file) catch e { return refuse(e.message(file.text())) }
  } else {
    Recipe.usual()
  }

  if options.list or terminal.palette(:output) is :plain { return list_frames(options, recipe) }

  signals.until_fatal(fatal => draw_frames(options, recipe, fatal)) catch e {
    io.report(exit_code.no_terminal, "marbling: can't use the terminal: {e}")
  }
}

// marbling [OPTIONS]
//
// Reads the options, plays the reel, and reports how many steps that took.
import cli
import ./bath { Bath, Shape, Side }
import ./reel { Reel }
import ./report
import ./schedule { Steps }

// Swirls ink, and then plays the swirls backwards from eight snapshots.
data Options {
  steps: Steps = 1000,  // how many steps to stir for
  seed: u64?,           // repeat a marbling (default: a new one)
  columns: Side = 80,   // the bath's width in characters
  rows: Side = 22,      // the bath's height in characters
}

Options is cli.Cli { steps as "-n --steps N", seed as "-s --seed N" }

// A seed that the program picks is short enough to type again.
const fresh_seeds = 1_000_000

fn list_frames(edit reel: Reel) {
  while reel.next() is some(direction) { Console.print(report.frame_line(reel, direction)) }
}

fn main() -> u8 {
  options = cli.read<Options>("marbling") catch e { return cli.report(e) }
  seed = options.seed else u64(Random.below(fresh_seeds))
  shape = Shape { columns: options.columns, rows: options.rows }
  var reel = Reel.new(Bath.sprinkled(shape, seed), seed, options.steps)
  list_frames(edit reel)
  Console.print(report.summary(reel))
  0
}

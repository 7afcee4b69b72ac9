// Takes a print of the finished marbling.
import cli
import file_details
import io
import system
import tasks
import ./bath { Bath }
import ./grids { GridNumber }
import ./palette
import ./picture { Picture, lower_pen, upper_pen }
import ./png
import ./reel { Reel }
import ./stirrer { Bands }

// A signal ends the program within five seconds, and the rest are for putting the terminal back.
const time_after_signal = 3s

// What has become of a run's print.
pub type Print = unwanted | owed(cli.File) | saved | lost

// Why a file is refused, if it is. Any other trouble with it is left for the save to report.
pub fn objection_to(file: cli.File) -> Text? {
  if not file.text().ends_with(".png") { return "a print's name has to end in .png" }

  {
    if io.stat(file.path())?.kind == :folder { return "it's a folder" }

    // The limits don't let it look at the folder by its own name.
    file_details.with_parent(file.path(), (_, _) => {})
  } catch e {
    if e.reason is :missing | :not_folder { return "its folder doesn't exist" }
  }

  none
}

// What a print of one of the reel's grids has in its file.
pub fn contents_for(reel: Reel, grid: GridNumber) -> List<u8> {
  // It's a picture of that grid, in the run's own inks.
  claim before png_of(bath, seed) { bath == reel.grids.all[grid] and seed == reel.series.seed }
  claim last png_of returned made and made == result

  png_of(reel.grids.all[grid], reel.series.seed)
}

// Saves the print if it's owed, or says why it couldn't.
pub fn Print.make(edit self, contents: [u8]) {
  claim before io.save(_, saved) { saved == contents }

  // It's only saved if it's owed, and only counts as saved if that worked.
  claim if (old self) is :owed(_) {
    self is :saved | :lost and io.save called and (self is :saved) == (io.save returned _)
  } else {
    identical(self, old self) and io.save never called
  }

  :owed(file) = self else return
  save(file, contents) catch e {
    // On the full screen, a line of the log is held back until that's been left.
    Log.line(system.unquoted_line("{file.text()}: the print couldn't be saved: {e.reason}"))
    self = :lost
    return
  }

  self = :saved
}

// The run has got this far, so if a signal cancels the save, it's made again.
fn save(file: cli.File, contents: [u8]) {
  io.save(file.path(), contents) catch io.Error { reason: :canceled, .. } {
    tasks.uncanceled(time_after_signal, () => io.save(file.path(), contents))
  }
}

// For a run that has otherwise gone well.
pub fn Print.exit_code(self) -> u8 {
  if self is :lost { 1 } else { 0 }
}

// What a full-color terminal would show of the whole bath. It's read as one band, so that nothing
// but the bath and the seed has a say in the file.
fn png_of(bath: Bath, seed: u64) -> List<u8> {
  (shape, (full_color, colors)) = (bath.shape, palette.in_full_color(seed))
  picture =
    Picture.of(bath, Bands { shape, rows: shape.rows }, full_color, shape.columns, shape.rows)
  png.encode(shape.columns, 2 * shape.rows, (x, y) => {
    glyph = picture.glyphs[y / 2 * shape.columns + x]
    colors[if y % 2 == 0 { upper_pen(glyph) } else { lower_pen(glyph) }]
  })
}

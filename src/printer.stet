// Takes a print of the finished marbling.
import cli
import cores
import file_changes
import file_details
import io
import system
import tasks
import ./bath { Bath }
import ./exit_code
import ./grids { GridNumber }
import ./palette
import ./picture { Picture, lower_pen, upper_pen }
import ./png
import ./reel { Reel }
import ./signals { time_to_save }
import ./stirrer { Bands }

// What has become of a run's print.
pub type Print = unwanted | owed(cli.File) | saved | lost

// Why a file is refused, if it is. Any other trouble with it is left for the save to report.
pub fn objection_to(file: cli.File) -> Text? {
  if not file.text().ends_with(".png") { return "a print's name has to end in .png" }

  {
    if io.stat(file.path())?.kind == :folder { return "it's a folder" }

    // The limits don't let it look at the folder by its own name.
    file_details.with_parent(file.path(), (_, _) => {})
  } catch e {
    if e.reason is :missing | :not_folder { return "its folder doesn't exist" }
  }

  none
}

// What a print of one of the reel's grids has in its file.
pub fn contents_for(reel: Reel, grid: GridNumber) -> List<u8> {
  // It's a picture of that grid, in the run's own inks.
  claim before png_of(bath, seed) { bath == reel.grids.all[grid] and seed == reel.series.seed }
  claim last png_of returned made and made == result

  png_of(reel.grids.all[grid], reel.series.seed)
}

// Saves the print if it's owed, or says why it couldn't.
pub fn Print.make(edit self, contents: [u8]) {
  claim before replace_file(_, saved) { saved == contents }

  // It's only saved if it's owed, and only counts as saved if that worked.
  claim if (old self) is :owed(_) {
    self is :saved | :lost and save called and (self is :saved) == (save returned _)
  } else {
    identical(self, old self) and save never called
  }

  :owed(file) = self else return
  save(file, contents) catch e {
    problem = match e {
      io.Error(error) => "couldn't be saved: {error.reason}"
      cores.Interrupted(_) => "may not have been saved: the disk didn't finish in time"
    }

    // On the full screen, a line of the log is held back until that's been left.
    Log.line(system.unquoted_line("{file.text()}: the print {problem}"))
    self = :lost
    return
  }

  self = :saved
}

// If a signal cancels the save, what's left of it gets one more try. `io.save` would do both
// halves, but nothing can cut its second sync short.
fn save(file: cli.File, contents: [u8]) {
  claim if succeeds { replace_file returned _ and sync_name returned _ }

  replace_file(file, contents) catch io.Error { reason: :canceled, .. } {
    return tasks.uncanceled(time_to_save, () => {
      replace_file(file, contents)
      sync_name(file)
    })
  }

  sync_name(file) catch cores.Interrupted(_) {
    tasks.uncanceled(time_to_save, () => sync_name(file))
  }
}

// The contents are on the disk before they get the name. If it's canceled, it leaves no other file.
fn replace_file(file: cli.File, contents: [u8]) {
  claim before file_changes.Writer.add(_, added) { added == contents }
  claim before io.save(_, saved) { saved == contents }
  claim if succeeds { file_changes.save_by_writer returned _ or io.save returned _ }

  file_changes.save_by_writer(file.path(), durable: false, out => {
    out.add(contents)
    out.sync()
  }) catch io.Error { reason: :invalid, .. } {
    io.save(file.path(), contents)  // It's a device, which has to be written in place.
  }
}

// If it's canceled, it leaves the sync to another thread.
fn sync_name(file: cli.File) {
  cores.without_blocking(() => io.sync_parent(target_of(file.path())))
}

// A link may lead to another folder. If its path isn't UTF-8, the link's own has to do.
fn target_of(path: Path) -> Path {
  if io.stat_no_follow(path)?.kind != :link { return path }
  system.any_path(io.real_path(path)) catch io.Error { reason: :not_utf8, .. } { path }
}

// For a run that has otherwise gone well.
pub fn Print.exit_code(self) -> u8 {
  if self is :lost { exit_code.print_lost } else { exit_code.success }
}

// What a full-color terminal would show of the whole bath. It's read as one band, so that nothing
// but the bath and the seed has a say in the file.
fn png_of(bath: Bath, seed: u64) -> List<u8> {
  (shape, (full_color, colors)) = (bath.shape, palette.in_full_color(seed))
  picture =
    Picture.of(bath, Bands { shape, rows: shape.rows }, full_color, shape.columns, shape.rows)
  png.encode(shape.columns, 2 * shape.rows, (x, y) => {
    glyph = picture.glyphs[y / 2 * shape.columns + x]
    colors[if y % 2 == 0 { upper_pen(glyph) } else { lower_pen(glyph) }]
  })
}

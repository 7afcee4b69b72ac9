// What the scenes share. A scene runs the real main on a simulated machine.
import codec
import sha256
import tasks
import extra/tui
import server/scenarios {
  CommandResult, HostProcess, main_host, read_file_bytes, run_command, start_command,
}
import /src/helpers { png_pixels }
import /src/main

pub const tiny = "--columns 4 --rows 1"
pub const small_run = "-s 5 --columns 12 --rows 2"

pub fn with_tool(scene: fn()) { scenarios.run(main.main, autostart: false, scene) }

pub fn pass(time: Duration) { _ = tasks.sleep(time) }

pub fn expect_listing(result: CommandResult, digest: Str) {
  expect result.exit_code == 0 and result.stderr == ""
  expect codec.hex(sha256.sha256(result.stdout)).first_bytes(16) == digest
}

pub const frame_start = "\x1b[?2026h"
pub const leave_full_screen = "\x1b[?1049l"

pub fn start_on_terminal(arguments: Str) -> HostProcess {
  start_command("{small_run} {arguments}", has_terminal: true)
}

pub fn screen_lines(process: HostProcess) -> List<Text> {
  var pane = tui.Pane.new(80, 24, 0)
  _ = pane.push(process.terminal_output().bytes)
  pane.frame(0).text().trim_end().lines().map(line => Text(line))
}

pub fn caption(process: HostProcess) -> Text { screen_lines(process).last() else "" }

// The ways to stop a drawing.
pub table Stop | exit_code: Int {
  q            | 0
  ctrl_c       | 130
  sigterm      | 143
}

pub fn Stop.send_to(self, process: HostProcess) {
  match self {
    :q => process.type_text("q")
    :ctrl_c => process.type_text("\x03")
    :sigterm => process.signal(:term)
  }
}

pub const older = "an older print\n"

pub fn file_names() -> List<Text> { main_host().edit_disk(disk => disk.files.keys().sorted()) }

pub fn pixels_in(name: Str) -> List<List<tui.Color>> {
  png_pixels(read_file_bytes(name) else panic("there's no {name}"))
}

// The file that a listing gives for `small_run`.
pub fn listed_print(steps: Int) -> List<u8>? {
  expect run_command("{small_run} -n {steps} --print listed.png").exit_code == 0
  read_file_bytes("listed.png")
}

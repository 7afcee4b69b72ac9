"""Runs the built program, $PROGRAM, on a real pseudo-terminal."""
import fcntl
import os
import pty
import struct
import termios

FRAME_START = b"\x1b[?2026h"
FRAME_END = b"\x1b[?2026l"
LEAVE_FULL_SCREEN = b"\x1b[?1049l"
SHOW_CURSOR = b"\x1b[?25h"
FULL_COLOR = {"TERM": "xterm-256color", "COLORTERM": "truecolor"}


class Run:
    def __init__(self, arguments, columns=80, rows=24, seed=1, variables=FULL_COLOR):
        command = f'exec "$0" --seed {seed} {arguments}'
        self.start_shell(["-c", command, os.environ["PROGRAM"]], columns, rows, variables)

    def start_shell(self, arguments, columns, rows, variables):
        self.output = bytearray()
        self.pid, self.terminal = pty.fork()
        if self.pid == 0:
            fcntl.ioctl(0, termios.TIOCSWINSZ, struct.pack("HHHH", rows, columns, 0, 0))
            os.execve("/bin/sh", ["sh", *arguments], variables)

    def read_chunk(self, most=1 << 16):
        try:
            return os.read(self.terminal, most)
        except OSError:  # Linux reports the end of a terminal's output as an error.
            return b""

    def read_more(self):
        chunk = self.read_chunk()
        self.output += chunk
        return chunk != b""

    def read_until(self, text):
        searched = 0
        while self.output.find(text, searched) < 0:
            searched = max(len(self.output) - len(text), 0)
            assert self.read_more(), f"never saw {text} in ...{self.output[-300:]}"

    def send(self, keys_or_signal):
        if isinstance(keys_or_signal, bytes):
            os.write(self.terminal, keys_or_signal)
        else:
            os.kill(self.pid, keys_or_signal)

    def finish(self):
        """Returns the exit code, having checked that the terminal was put back."""
        while self.read_more():
            pass
        modes = termios.tcgetattr(self.terminal)[3]
        assert modes & termios.ECHO and modes & termios.ICANON
        after_frames = self.output.split(FRAME_START)[-1]
        assert LEAVE_FULL_SCREEN in after_frames and SHOW_CURSOR in after_frames
        return self.wait()

    def wait(self):
        os.close(self.terminal)
        return os.waitstatus_to_exitcode(os.waitpid(self.pid, 0)[1])

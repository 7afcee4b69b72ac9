"""Runs the built program, $PROGRAM, on a real pseudo-terminal."""
import fcntl
import os
import pty
import struct
import termios

FRAME_START = b"\x1b[?2026h"
FRAME_END = b"\x1b[?2026l"
LEAVE_FULL_SCREEN = b"\x1b[?1049l"
SHOW_CURSOR = b"\x1b[?25h"
FULL_COLOR = {"TERM": "xterm-256color", "COLORTERM": "truecolor"}


class Command:
    """A shell's line, on a terminal of its own. Its environment is `variables`, PATH and PROGRAM."""

    def __init__(self, line, columns=80, rows=24, variables=FULL_COLOR):
        environment = {**variables, **{name: os.environ[name] for name in ["PATH", "PROGRAM"]}}
        self.output = bytearray()
        self.pid, self.terminal = pty.fork()
        if self.pid == 0:
            fcntl.ioctl(0, termios.TIOCSWINSZ, struct.pack("HHHH", rows, columns, 0, 0))
            os.execve("/bin/sh", ["sh", "-c", line], environment)

    def read_chunk(self, most=1 << 16):
        try:
            return os.read(self.terminal, most)
        except OSError:  # Linux reports the end of a terminal's output as an error.
            return b""

    def read_more(self):
        chunk = self.read_chunk()
        self.output += chunk
        return chunk != b""

    def read_until(self, text, start=0):
        """Returns the first place in the output, from `start` on, that has the text."""
        while (found := self.output.find(text, start)) < 0:
            start = max(len(self.output) - len(text), start)
            assert self.read_more(), f"never saw {text} in ...{self.output[-300:]}"
        return found

    def send(self, keys_or_signal):
        if isinstance(keys_or_signal, bytes):
            os.write(self.terminal, keys_or_signal)
        else:
            os.kill(self.pid, keys_or_signal)

    def pause(self):
        self.send(b" ")
        self.read_until(b"[space] play")

    def has_mode(self, mode):
        return termios.tcgetattr(self.terminal)[3] & mode

    def check_put_back(self, output):
        """Checks that the keyboard is back now, and that this output gave the screen back."""
        assert self.has_mode(termios.ECHO) and self.has_mode(termios.ICANON)
        after_frames = output.split(FRAME_START)[-1]
        assert LEAVE_FULL_SCREEN in after_frames and SHOW_CURSOR in after_frames

    def finish(self):
        """Returns the exit code, having checked that the terminal was put back."""
        while self.read_more():
            pass
        self.check_put_back(self.output)
        return self.wait()

    def wait(self):
        os.close(self.terminal)
        return os.waitstatus_to_exitcode(os.waitpid(self.pid, 0)[1])


class Run(Command):
    """The program by itself, so that a signal goes straight to it."""

    def __init__(self, arguments, columns=80, rows=24, seed=1, variables=FULL_COLOR):
        super().__init__(f'exec "$PROGRAM" --seed {seed} {arguments}', columns, rows, variables)

"""An interactive shell on a real pseudo-terminal, for starting the built program as its job."""
from helpers.terminal import Command

PROMPT = b"ready> "
BASH = "bash --norc"
SH = "/bin/sh"


class Shell(Command):
    def __init__(self, name):
        super().__init__(f"PS1='{PROMPT.decode()}' HISTFILE= exec {name} -i")
        self.seen = 0
        self.read_next(PROMPT)

    def enter(self, line):
        self.send(f"{line}\n".encode())

    def read_next(self, text):
        """Reads on to the next place that has the text, and returns what led up to it."""
        found = self.read_until(text, self.seen)
        start, self.seen = self.seen, found + len(text)
        return self.output[start:found]

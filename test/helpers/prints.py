"""Starts runs that may replace an older print, in a folder that has nothing else."""
import os
import subprocess
import tempfile
from pathlib import Path

from helpers.terminal import Run

OLDER = b"an older print\n"
PRINT = Path("a.png")


def enter_new_folder():
    os.chdir(tempfile.mkdtemp(dir="."))
    PRINT.write_bytes(OLDER)


def start(arguments, columns=80, rows=24):
    PRINT.write_bytes(OLDER)
    return Run(f"{arguments} --print {PRINT}", columns, rows)


def only_print():
    """Returns the print, having checked that there's no other file."""
    assert os.listdir() == [PRINT.name], os.listdir()
    return PRINT.read_bytes()


def listed_print(arguments):
    with tempfile.TemporaryDirectory(dir="..") as folder:
        command = [os.environ["PROGRAM"], *f"-s 1 {arguments} --list --print {PRINT}".split()]
        subprocess.run(command, stdout=subprocess.DEVNULL, check=True, cwd=folder)
        return (folder / PRINT).read_bytes()

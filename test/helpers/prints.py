"""Starts runs that take a print, in a folder that has nothing else."""
import os
import subprocess
import tempfile
from pathlib import Path

from helpers.outputs import command
from helpers.terminal import Run

OLDER = b"an older print\n"
PRINT = Path("a.png")


def enter_new_folder():
    os.chdir(tempfile.mkdtemp(dir="."))


def draw_over_older(arguments, columns=80, rows=24):
    PRINT.write_bytes(OLDER)
    return Run(f"{arguments} --print {PRINT}", columns, rows)


def only_print(folder="."):
    """Returns the print, having checked that there's no other file."""
    assert os.listdir(folder) == [PRINT.name], os.listdir(folder)
    return (folder / PRINT).read_bytes()


def printing(arguments):
    return command(f"{arguments} --print {PRINT}")


def listed_print(arguments):
    """Returns the print that a listing gives, which it takes in a folder of its own."""
    with tempfile.TemporaryDirectory() as folder:
        subprocess.run(printing(arguments), stdout=subprocess.DEVNULL, check=True, cwd=folder)
        return only_print(folder)

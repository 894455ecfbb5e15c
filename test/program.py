"""Runs $PROGRAM for the scripts in this folder. It has no #! line, so it isn't a test itself."""
import os
from subprocess import PIPE, Popen


def start(*arguments, folder="library"):
    command = [os.environ["PROGRAM"], folder, *arguments]
    return Popen(command, stdin=PIPE, stdout=PIPE, stderr=PIPE, encoding="utf-8")


def finish(process, lines=(), timeout=120):
    """Types these lines to a command that has to succeed, and returns the lines that it prints."""
    with process:
        try:
            output, errors = process.communicate("\n".join(lines), timeout)
        finally:
            process.kill()

    assert (process.returncode, errors) == (0, ""), (process.args, errors)
    return output.splitlines()


def run(*arguments, folder="library", lines=(), timeout=120):
    return finish(start(*arguments, folder=folder), lines, timeout)

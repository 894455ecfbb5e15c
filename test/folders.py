#!/usr/bin/env python3
"""Runs $PROGRAM on hard-linked copies, and on a folder that's replaced during a load."""
import os
import pathlib
import subprocess

BOOKS = 200_000
pathlib.Path("books.tsv").write_text("".join(f"{n}\ttitle\tT{n}\n" for n in range(BOOKS)))


def start(*arguments):
    command = [os.environ["PROGRAM"], *arguments]
    return subprocess.Popen(command, stdout=subprocess.PIPE, stderr=subprocess.PIPE, text=True)


def finish(process):
    output, errors = process.communicate(timeout=120)
    assert (process.returncode, errors) == (0, ""), (process.args, errors)
    return output.splitlines()


def run(*arguments):
    return finish(start(*arguments))


def files_in(folder):
    return {path.name: path.read_bytes() for path in pathlib.Path(folder).iterdir()}


run("a", "init")
run("a", "add", "b1", "title", "A")
for name in "bcd":
    subprocess.check_call(["cp", "-al", "a", name])

for process in [start(name, "add", "b2", "title", name) for name in "abc"] + [start("d", "compact")]:
    finish(process)

for name in "abc":
    assert run(name, "dump") == ["b1\ttitle\tA", f"b2\ttitle\t{name}"]

assert run("d", "dump") == ["b1\ttitle\tA"]

# The first name is a folder's, and the second is a symbolic link's.
run("moved", "init")
run("target", "init")
os.symlink("target", "switched")
os.symlink("b", "link-to-b")
for name, replacement in [("moved", "a"), ("switched", "link-to-b")]:
    before = files_in(replacement)
    load = start(name, "load", "books.tsv")
    while load.poll() is None and os.path.getsize(f"{name}/catalog-1.pages") == 0:
        pass

    os.rename(name, f"old-{name}")
    os.rename(replacement, name)
    assert finish(load) == [f"added {BOOKS:,} facts"]
    assert files_in(name) == before
    assert run(f"old-{name}", "check") == [f"all three indexes hold the same {BOOKS:,} facts"]

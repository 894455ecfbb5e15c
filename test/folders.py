#!/usr/bin/env python3
"""Runs $PROGRAM on hard-linked copies, and on a folder that's replaced during a load."""
import os
import pathlib
import subprocess

from program import finish, run, start

BOOKS = 200_000
pathlib.Path("books.tsv").write_text("".join(f"{n}\ttitle\tT{n}\n" for n in range(BOOKS)))


def files_in(folder):
    return {path.name: path.read_bytes() for path in pathlib.Path(folder).iterdir()}


run("init", folder="a")
run("add", "b1", "title", "A", folder="a")
for name in "bcd":
    subprocess.check_call(["cp", "-al", "a", name])

adds = [start("add", "b2", "title", name, folder=name) for name in "abc"]
for process in adds + [start("compact", folder="d")]:
    finish(process)

for name in "abc":
    assert run("dump", folder=name) == ["b1\ttitle\tA", f"b2\ttitle\t{name}"]

assert run("dump", folder="d") == ["b1\ttitle\tA"]

# The first name is a folder's, and the second is a symbolic link's.
run("init", folder="moved")
run("init", folder="target")
os.symlink("target", "switched")
os.symlink("b", "link-to-b")
for name, replacement in [("moved", "a"), ("switched", "link-to-b")]:
    before = files_in(replacement)
    load = start("load", "books.tsv", folder=name)
    while load.poll() is None and os.path.getsize(f"{name}/catalog-1.pages") == 0:
        pass

    os.rename(name, f"old-{name}")
    os.rename(replacement, name)
    assert finish(load) == [f"added {BOOKS:,} facts"]
    assert files_in(name) == before
    checked = run("check", folder=f"old-{name}")
    assert checked == [f"all three indexes hold the same {BOOKS:,} facts"]

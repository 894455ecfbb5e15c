#!/usr/bin/env python3
"""Kills $PROGRAM while it writes a load's pages, and checks what the next runs find."""
import os
import subprocess

COMMAND = [os.environ["PROGRAM"], "library"]


def run(*arguments):
    return subprocess.check_output([*COMMAND, *arguments], encoding="utf-8", timeout=120)


def facts_in_every_index():
    run("check")
    spo, pos, osp = (set(run("dump", "--index", i).splitlines()) for i in ["spo", "pos", "osp"])
    assert spo == pos == osp
    return spo


run("init")
saved = set()
for megabytes in range(1, 6):
    gift = {f"gift{megabytes}-{n}\ttitle\t{n} is this book's title" for n in range(80_000)}
    with open("gift.tsv", "w") as file:
        file.write("\n".join(gift))

    kill_at = os.path.getsize("library/catalog-1.pages") + (megabytes << 20)
    with subprocess.Popen([*COMMAND, "load", "gift.tsv"], stdout=subprocess.DEVNULL) as load:
        while load.poll() is None and os.path.getsize("library/catalog-1.pages") < kill_at:
            pass
        load.kill()

    found = facts_in_every_index()
    assert found == saved | gift or (found == saved and load.returncode != 0)

    run("add", "survivor", "of", str(megabytes))
    saved = found | {f"survivor\tof\t{megabytes}"}
    assert facts_in_every_index() == saved

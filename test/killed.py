#!/usr/bin/env python3
"""Kills $PROGRAM as it changes and compacts a catalog, and checks what the next runs find."""
import os
import pathlib
import shutil

from program import run, start

HEAD = pathlib.Path("library/catalog.head")
ATTEMPTS = 20  # On a busy machine, the program may get past a moment before we see it.


def facts_in_every_index():
    run("check")
    spo, pos, osp = (set(run("dump", "--index", i)) for i in ["spo", "pos", "osp"])
    assert spo == pos == osp
    return spo


def gifts_of_every_fact():
    gifts = set(run("dump", "--donors"))
    assert {gift.rpartition("\t")[0] for gift in gifts} == facts_in_every_index()
    return gifts


def write_facts(name, facts):
    with open(name, "w") as file:
        file.write("\n".join(facts))


def size_of(path):
    try:
        return os.path.getsize(path)
    except FileNotFoundError:
        return 0


def kill_when(is_time, *arguments):
    """Runs a command, kills it once is_time() is true, and returns its exit code."""
    with start(*arguments) as process:
        while process.poll() is None and not is_time():
            pass
        process.kill()
        assert process.wait() in (0, -9), process.stderr.read()

    return process.returncode


def kill_loads_in_turn():
    """Each load starts from what the last kill left. Returns the facts that were saved."""
    saved = set()
    for megabytes in range(1, 6):
        gift = {f"gift{megabytes}-{n}\ttitle\t{n} is this book's title" for n in range(80_000)}
        write_facts("gift.tsv", gift)
        pages = "library/catalog-1.pages"
        kill_at = size_of(pages) + (megabytes << 20)
        exit_code = kill_when(lambda: size_of(pages) >= kill_at, "load", "gift.tsv")

        found = facts_in_every_index()
        assert found == saved | gift or (found == saved and exit_code != 0)

        run("add", "survivor", "of", str(megabytes))
        saved = found | {f"survivor\tof\t{megabytes}"}
        assert facts_in_every_index() == saved

    return saved


def kill_at_each_stage(arguments, before, after, pages_name, read=facts_in_every_index):
    """Kills a command that writes to pages_name, each time on a fresh copy of the catalog."""
    pages = f"library/{pages_name}"
    shutil.copytree("library", "original")
    first_size, first_head = size_of(pages), HEAD.read_bytes()
    run(*arguments)
    last_size = size_of(pages)

    def has_new_head():
        return HEAD.read_bytes() != first_head

    def kill_and_recover(is_time):
        """Returns whether the kill came before the head was replaced."""
        shutil.rmtree("library")
        shutil.copytree("original", "library")
        exit_code = kill_when(is_time, *arguments)
        is_saved = has_new_head()
        assert is_saved or exit_code != 0
        assert read() == (after if is_saved else before)

        # Running it again finishes the work, and clears away what the kill left.
        run(*arguments)
        assert read() == after
        assert len(os.listdir("library")) == 2
        return not is_saved

    for size in [first_size + 1, (first_size + last_size) // 2]:
        kills = (kill_and_recover(lambda: size_of(pages) >= size) for _ in range(ATTEMPTS))
        assert any(kills), f"no kill interrupted {arguments}"

    kill_and_recover(lambda: size_of(pages) >= last_size)
    kill_and_recover(has_new_head)
    shutil.rmtree("original")


run("init")
kill_loads_in_turn()

shutil.rmtree("library")
run("init")
books = [f"book{n:06}\ttitle\t{n:06} is this book's title" for n in range(100_000)]
write_facts("books.tsv", books)
held = set(books)
kill_at_each_stage(["load", "books.tsv"], set(), held, "catalog-1.pages")

# The first unload rewrites half of the pages. The second rewrites them all, so it also compacts.
for unwanted, generation in [(books[:50_000:10], 1), (books[1::10], 2)]:
    write_facts("unwanted.tsv", unwanted)
    left = held - set(unwanted)
    kill_at_each_stage(["unload", "unwanted.tsv"], held, left, f"catalog-{generation}.pages")
    held = left

kill_at_each_stage(["compact"], held, held, "catalog-3.pages")

# A new edition drops some facts that the school also gives, and some that it doesn't.
write_facts("first.tsv", books[:20_000])
write_facts("second.tsv", books[10_000:30_000])
donor = ["load", "--donor", "nom", "--shared-names"]
run(*donor, "first.tsv")
first, second = (
    {f"{fact}\tschool" for fact in held} | {f"{fact}\tnom" for fact in edition}
    for edition in [books[:20_000], books[10_000:30_000]]
)
replace = [*donor, "--replace", "second.tsv"]
[pages] = HEAD.parent.glob("*.pages")
kill_at_each_stage(replace, first, second, pages.name, gifts_of_every_fact)

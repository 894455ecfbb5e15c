#!/usr/bin/env python3
"""Gives, replaces and withdraws donors' gifts of a million facts with $PROGRAM."""
from million import TOPICS, facts, write_lines
from program import run

write_lines("all.tsv", facts)
write_lines("half.tsv", facts[::2])
run("init")
run("load", "-", lines=facts[1::2])

# The school gives half of the facts. Another donor gives them all, and a third renames its own.
count, half = len(facts), len(facts[::2])
assert run("load", "--donor", "isbn", "--shared-names", "all.tsv") == [f"added {half:,} facts"]
assert run("load", "--donor", "nom", "all.tsv") == [f"added {count - TOPICS:,} facts"]
assert run("load", "--donor", "isbn", "--shared-names", "--replace", "half.tsv") == [
    "added 0 facts",
    "removed 0 facts",
]
assert run("donors") == [
    f"isbn\t{half}\t{half - TOPICS // 2}",
    f"nom\t{count}\t{count - TOPICS}",
    f"school\t{count - half}\t{count - half - TOPICS // 2}",
]
assert run("withdraw", "nom") == [f"removed {count - TOPICS:,} facts"]

isbn, school = facts[::2], facts[1::2]
gifts = sorted([f"{fact}\tisbn" for fact in isbn] + [f"{fact}\tschool" for fact in school])
assert run("dump", "--donors") == gifts

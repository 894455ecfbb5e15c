#!/usr/bin/env python3
"""Backs up and restores a million gifts with $PROGRAM."""
from million import facts, write_lines
from program import run

count = len(facts)
isbn, school = facts[::2], facts[1::2]
gifts = sorted([f"{fact}\tisbn" for fact in isbn] + [f"{fact}\tschool" for fact in school])
run("init")
run("load", "-", lines=school)
run("load", "--donor", "isbn", "--shared-names", "-", lines=isbn)

write_lines("backup.tsv", run("dump", "--donors", "--index", "osp"))
assert run("unload", "--format", "donors", "backup.tsv") == [f"removed {count:,} facts"]
assert run("load", "--format", "donors", "backup.tsv") == [f"added {count:,} facts"]
assert run("dump", "--donors") == gifts
assert run("check") == [f"all three indexes hold the same {count:,} facts"]

#!/usr/bin/env python3
"""Loads, queries, unloads and compacts a million facts with $PROGRAM."""
from million import ITEMS, author, facts, write_lines
from program import run

write_lines("all.tsv", facts)
write_lines("half.tsv", facts[::2])
run("init")
assert run("load", "all.tsv") == [f"added {len(facts):,} facts"]
assert run("shapes")[0] == f"{ITEMS * 3 // 5 - 1}\tauthor\tgrade\ttitle\ttopic"

found = run("query", "--tabs", "?b topic under сэдэв5, optional { ?b author ?a }")
assert found[1:] == sorted(f"ном{item}\t{author(item)}" for item in range(ITEMS))
found = run("query", "--tabs", "?b title ?t, ?b topic under сэдэв5, ?b grade 7")
assert found[1:] == sorted(f"ном{item}\tГарчиг {item}" for item in range(7, ITEMS, 12))
found = run("query", "--tabs", "--range", "g=5..10", "select ?b where ?b title ?t, ?b grade ?g")
assert found[1:] == sorted(f"ном{item}" for item in range(ITEMS) if 5 <= item % 12 <= 10)

# Every fact meets a range whose ends are about as long as an argument can be.
found = run("query", "--tabs", "--range", f"v={'0' * 60_000}9..{'9' * 60_000}", "?s ?p ?v")
assert found[1:] == sorted(f"ном{n}\tgrade\t{n % 12}" for n in range(ITEMS) if n % 12 >= 9)

run("unload", "half.tsv")
run("compact")
left = sorted(facts[1::2])
assert run("check") == [f"all three indexes hold the same {len(left):,} facts"]
for index in ["spo", "pos", "osp"]:
    assert sorted(run("dump", "--index", index)) == left

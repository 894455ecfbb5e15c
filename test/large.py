#!/usr/bin/env python3
"""Runs each command of $PROGRAM on a million facts, whose 20,000 topics form one long loop."""
from program import run

ITEMS, TOPICS = 220_000, 20_000


def author(item):
    return f"хүн{item % 999}" if item % 5 < 3 else ""


facts = [f"сэдэв{topic}\tbroader\tсэдэв{(topic + 1) % TOPICS}" for topic in range(TOPICS)]
facts.append("ном0\ttext\t" + "үг" * 1_000_000)
for item in range(ITEMS):
    facts += [f"ном{item}\ttitle\tГарчиг {item}", f"ном{item}\tgrade\t{item % 12}"]
    facts += [f"ном{item}\ttopic\tсэдэв{(item + step) % TOPICS}" for step in (0, 7)]
    if author(item):
        facts.append(f"ном{item}\tauthor\t{author(item)}")

for name, lines in [("all.tsv", facts), ("half.tsv", facts[::2])]:
    with open(name, "w", encoding="utf-8") as file:
        file.write("\n".join(lines))

run("init")
assert run("load", "all.tsv") == [f"added {len(facts):,} facts"]
assert run("shapes")[0] == f"{ITEMS * 3 // 5 - 1}\tauthor\tgrade\ttitle\ttopic"

found = run("query", "--tabs", "?b topic under сэдэв5, optional { ?b author ?a }")
assert found[1:] == sorted(f"ном{item}\t{author(item)}" for item in range(ITEMS))
found = run("query", "--tabs", "?b title ?t, ?b topic under сэдэв5, ?b grade 7")
assert found[1:] == sorted(f"ном{item}\tГарчиг {item}" for item in range(7, ITEMS, 12))
found = run("query", "--tabs", "--range", "g=5..10", "select ?b where ?b title ?t, ?b grade ?g")
assert found[1:] == sorted(f"ном{item}" for item in range(ITEMS) if 5 <= item % 12 <= 10)

# Every fact meets a range whose ends are about as long as an argument can be.
found = run("query", "--tabs", "--range", f"v={'0' * 60_000}9..{'9' * 60_000}", "?s ?p ?v")
assert found[1:] == sorted(f"ном{n}\tgrade\t{n % 12}" for n in range(ITEMS) if n % 12 >= 9)

run("unload", "half.tsv")
run("compact")
left = sorted(facts[1::2])
assert run("check") == [f"all three indexes hold the same {len(left):,} facts"]
for index in ["spo", "pos", "osp"]:
    assert sorted(run("dump", "--index", index)) == left

# The school gives half of the facts. Another donor gives them all, and a third renames its own.
count, half = len(facts), len(facts[::2])
assert run("load", "--donor", "isbn", "--shared-names", "all.tsv") == [f"added {half:,} facts"]
assert run("load", "--donor", "nom", "all.tsv") == [f"added {count - TOPICS:,} facts"]
assert run("load", "--donor", "isbn", "--shared-names", "--replace", "half.tsv") == [
    "added 0 facts",
    "removed 0 facts",
]
assert run("donors") == [
    f"isbn\t{half}\t{half - TOPICS // 2}",
    f"nom\t{count}\t{count - TOPICS}",
    f"school\t{count - half}\t{count - half - TOPICS // 2}",
]
assert run("withdraw", "nom") == [f"removed {count - TOPICS:,} facts"]

gifts = sorted([f"{fact}\tisbn" for fact in facts[::2]] + [f"{fact}\tschool" for fact in left])
with open("backup.tsv", "w", encoding="utf-8") as file:
    file.write("\n".join(run("dump", "--donors", "--index", "osp")))

assert run("unload", "--format", "donors", "backup.tsv") == [f"removed {count:,} facts"]
assert run("load", "--format", "donors", "backup.tsv") == [f"added {count:,} facts"]
assert run("dump", "--donors") == gifts
assert run("check") == [f"all three indexes hold the same {count:,} facts"]

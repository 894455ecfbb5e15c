#!/usr/bin/env python3
"""Asks $PROGRAM for selects over a billion pairs, which would run out of time one by one."""
from program import run

ITEMS, TOPICS = 200_000, 10
SECONDS = 45  # For each command.


def ask(shown, patterns, *options):
    return run("query", "--tabs", f"select {shown} where {patterns}", *options, timeout=SECONDS)[1:]


def row(item):
    """Just the even topics have lessons for grade 8."""
    topic, kind = item * TOPICS // ITEMS, "book" if item % 2 else "lesson"
    return f"{item},{kind},t{topic},{item // 2 % (8 if topic % 2 else 12)}"


topics = [f"t{topic}" for topic in range(TOPICS)]
books, lessons = (sorted(map(str, range(first, ITEMS, 2))) for first in [1, 0])
table = ["id,type,topic,grade", *map(row, range(ITEMS))]
run("init", timeout=SECONDS)
run("load", "--format", "commas", "-", lines=table, timeout=SECONDS)
run("load", "-", lines=[f"{topic}\tbroader\tmath" for topic in topics[:7]], timeout=SECONDS)

book, lesson = "?b type book, ?b topic ?t", "?l type lesson, ?l topic ?t"
both = f"{book}, {lesson}"
assert ask("?t", both) == topics
assert ask("?b", both) == books
assert ask("?l", both) == lessons
assert ask("?l", f"{book}, optional {{ {lesson} }}") == lessons
assert ask("?t", f"{both}, ?b topic under math, ?l topic under math") == topics[:7]
for grades in ["?b grade ?g, ?l grade ?h", "optional { ?b grade ?g }, optional { ?l grade ?h }"]:
    assert ask("?t", f"{both}, {grades}", "--range", "g=7..7", "--range", "h=8..8") == topics[::2]

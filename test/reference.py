#!/usr/bin/env python3
"""Compares $PROGRAM's printed answers with SQLite's, as a catalog of many pages changes."""
import random
import sqlite3

from program import run

ITEMS, TOPICS, PEOPLE = 8000, 300, 200

# Each query is beside the same one in SQL, where the table `under` has the topics for {tops}.
QUESTIONS = [
    (
        "?b topic|сэдэв under {tops}",
        "select s from facts where p in ('topic', 'сэдэв') and o in under",
    ),
    (
        "?b topic under {tops}, optional {{ ?b title ?t }}, "
        "optional {{ ?b author ?a, optional {{ ?a born ?y }} }}",
        """select b.s, t.o, a.o, y.o from facts b
           left join facts t on t.s = b.s and t.p = 'title'
           left join facts a on a.s = b.s and a.p = 'author'
           left join facts y on y.s = a.o and y.p = 'born'
           where b.p = 'topic' and b.o in under""",
    ),
    (
        "select ?y ?t where ?b сэдэв under {tops}, ?b title ?t, "
        "optional {{ ?b author ?a, ?a born ?y }}",
        """select dated.year, t.o from facts b
           join facts t on t.s = b.s and t.p = 'title'
           left join (select a.s, y.o as year from facts a join facts y on y.s = a.o
                      where a.p = 'author' and y.p = 'born') dated on dated.s = b.s
           where b.p = 'сэдэв' and b.o in under""",
    ),
    ("under {tops} ?p ?o", "select p, o from facts where s in under"),
    ("?s ?p under {tops}", "select s, p from facts where o in under"),
]

rng = random.Random(1)
database = sqlite3.connect(":memory:")
database.execute("create table facts (s, p, o, primary key (s, p, o))")
database.execute("create index by_value on facts (o, p)")


def any_of(kind, count):
    return f"{kind}{rng.randrange(count)}"


def donation():
    kinds = [
        (ITEMS, "ном", "title", "Гарчиг ", ITEMS),
        (ITEMS, "ном", "topic", "сэдэв", TOPICS),
        (ITEMS, "ном", "сэдэв", "сэдэв", TOPICS),
        (ITEMS, "ном", "author", "хүн", PEOPLE),
        (PEOPLE, "хүн", "born", "19", 100),
        (TOPICS, "сэдэв", "broader", "сэдэв", TOPICS),
        (TOPICS, "сэдэв", "дээд", "сэдэв", TOPICS),
    ]
    return [
        (any_of(subject, subjects), name, any_of(value, values))
        for subjects, subject, name, value, values in kinds
        for _ in range(subjects // 2)
    ]


def load(facts):
    run("load", "-", lines=map("\t".join, facts))
    database.executemany("insert or ignore into facts values (?, ?, ?)", facts)


def unload(facts):
    run("unload", "-", lines=map("\t".join, facts))
    database.executemany("delete from facts where (s, p, o) = (?, ?, ?)", facts)


def reference_answer(sql, tops, broader):
    starts = ", ".join("(?)" for _ in tops)
    links = ", ".join("?" for _ in broader)
    under = f"""with recursive under(topic) as
        (values {starts} union select s from facts join under on o = topic where p in ({links}))"""
    rows = database.execute(f"{under} {sql}", tops + broader)
    return sorted({"\t".join(cell or "" for cell in row) for row in rows})


def compare():
    for query, sql in QUESTIONS:
        row_count = 0
        for broader in [["broader"], ["дээд"], ["broader", "дээд"]]:
            tops = [any_of("сэдэв", TOPICS) for _ in range(rng.randint(1, 5))]
            text = query.format(tops="|".join(tops))
            found = run("query", "--tabs", text, *(f"--broader={name}" for name in broader))[1:]
            assert found == reference_answer(sql, tops, broader), (text, broader)
            row_count += len(found)

        assert row_count > 0, f"nothing matched {query}"


run("init")
first, second, third = donation(), donation(), donation()
for change, facts in [(load, first), (load, second), (unload, first[:6000]), (load, third)]:
    change(facts)
    compare()

run("compact")
compare()
unload(second)
compare()

# catalog

A triple store for a school's offline library. It keeps facts, each with a subject, a property and a
value, in three sorted indexes that survive crashes. It answers pattern queries with optional fields
and broader topics, and explains how it found the answer.

## Try it

    stet build
    tmp/main data init
    tmp/main data load sample/books.csv sample/lessons.tsv sample/topics.tsv
    tmp/main data query --explain \
      '?item title|нэр ?title, ?item topic|сэдэв under математик, optional { ?item author ?author }'

```
item      title              author
book-1    Алгебр ба геометр  Д. Батбаяр
book-2    Бутархай тоо
lesson-1  Гурвалжны талбай

3 matches

under математик stands for 5 topics
  математик includes алгебр, арифметик, геометр
  арифметик includes бутархай
  бутархай includes арифметик

step                                  index  looks up           lookups  facts read  expected rows  rows
1. ?item topic|сэдэв under математик  pos    property           2        6           4.0            3
2. ?item title|нэр ?title             spo    subject            3        10          4.0            3
3. optional ?item author ?author      spo    subject, property  3        1           2.0            1

2 rows kept without a match for the optional group at step 3
```

## Commands

Each follows the name of the catalog's folder.

| Command | What it does |
|-|-|
| `init` | Makes an empty catalog. |
| `add S P V`, `remove S P V` | Adds or removes one fact. |
| `load FILE...`, `unload FILE...` | Adds or removes all the files' facts, or none. `-` is standard input. |
| `query TEXT [--explain] [--tabs] [--broader PROPERTY]...` | Prints the matches. |
| `dump [--index spo\|pos\|osp]` | Prints every fact, as `load` reads them. |
| `shapes` | Counts the subjects that have each set of properties. |
| `check` | Verifies the pages, and that the indexes and the counts agree. |
| `compact` | Gives back the space of old pages. Changes also do that from time to time. |

The exit code is 1 if a file can't be read or written, 2 for a mistake in the input, and 3 if the
catalog is damaged. If just one index is damaged, `dump` another and `load` that into a new catalog.

In a `.csv` file, the first column has the subjects and the first row has the properties. Any other
file has a fact on each line, with tabs between its parts. There `#` starts a comment line, and
`\\`, `\#`, `\t`, `\n`, `\r` and `\u001b` are escapes.

## Queries

A query is a list of patterns with commas between them. Each has a subject, a property and a value.

| Write | For |
|-|-|
| `?book` | Anything. It's the same thing wherever that name appears. |
| `алгебр`, `"Д. Батбаяр"` | Just that term. Inside quotes, `""` is a quote. |
| `title\|нэр` | Any of these terms, for catalogs that use different words. |
| `under математик` | That topic or any narrower one, by facts such as `алгебр broader математик`. `--broader` names properties to use in place of `broader`. |
| `optional { … }` | Patterns that fill in their variables if they all match, and otherwise leave them blank. These can nest. |
| `select ?a ?b where …` | Only these columns. |

No row is printed twice. A book with two authors has a row for each, if you ask for its author.

## How it works

The indexes are copy-on-write B+ trees (src/tree.stet) in one append-only file (src/pages.stet). A
change syncs its new pages and then replaces a head file that names all three roots, so they can't
change separately (src/store.stet). The head also counts each set of properties (src/census.stet).

A query is parsed (src/query.stet), and its topics are expanded (src/goals.stet). The planner
(src/plan.stet) keeps taking the pattern that should leave the fewest rows. It judges by the indexes'
counts, and by how often a property occurs with those already matched (src/estimates.stet). Optional
groups come last, and src/engine.stet runs the plan.

A million facts load in about a second, using 250 MB of memory, and take 45 MB on disk. A narrow
query on them takes about a tenth of a second or less. A load, an answer and `check` each hold their
facts in memory.

## What's proved, and what's tested

Proved:
- The walk down the topic hierarchy ends, whatever loops there are. It reaches every topic under the
  starting ones exactly once, and no others. Reading the links from the index is only tested.
- Adding optional fields to a row gives at least one row, and keeps all its values. That those rows
  reach the printed table is only tested.
- An answer has no row twice.
- A change or a compaction replaces the head at most once, only after the pages file has been
  synced, and succeeds only if it has replaced it.
- In each of the three orders, a fact's key reads back as that fact, and a batch's keys are exactly
  its facts' keys. A leaf gains or loses just the sorted keys that it's given. The rest of the tree
  is only tested.

Checked at run time: the head and each page are compared with their checksums as they're read.

Only tested:
- All three indexes hold the same facts after recovery, and a change is whole or absent. A simulation
  tries kills, power cuts and disk failures at the file operations of `init`, `add`, `remove`, `load`
  and `compact`, and a script kills the real program as it writes.
- Commands that run at once act as if they took turns.
- Queries give every match and nothing else, compared with a plain model on generated catalogs.
- The counts of shapes, the estimates, the planner's choices, the explanation and the input formats.

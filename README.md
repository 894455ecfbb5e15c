# catalog

This program keeps the catalog of a school's offline library. You load the lists of books and
lessons that donors have given, and teachers can then search all of them at once, even if each donor
describes things in different words. A search for mathematics also finds the books on algebra.

It stores everything as facts. A fact has a subject, a property and a value, as in
`book-1 topic алгебр`. The program remembers which donors gave each fact, and a crash never leaves a
change half made. Its main rules are proved and the rest are tested, and
[a section below](#whats-proved-and-whats-tested) says which are which.

## Getting started

You can run this page's examples in order, from the top of the project.

### Load a catalog

These commands build the program, make an empty catalog in the folder `data`, and load three files
from sample/. The first file is a spreadsheet, and the others have a fact on each line.

    stet build
    tmp/main data init
    tmp/main data load sample/books.csv sample/lessons.tsv sample/topics.tsv

```
added 21 facts
```

### Search it

A query is a list of patterns, and a word that begins with `?` stands for what you want to find.
This one asks for everything on mathematics or a narrower topic. It accepts both the English and the
Mongolian words for a title and a topic, and it shows the author if there is one.

    tmp/main data query \
      '?item title|нэр ?title, ?item topic|сэдэв under математик, optional { ?item author ?author }'

```
item      title              author
book-1    Алгебр ба геометр  Д. Батбаяр
book-2    Бутархай тоо
lesson-1  Гурвалжны талбай
```

### Make a backup

To make a backup, save what `dump --donors` prints. A plain `dump` leaves out the donors, so its
facts would come back as the school's.

    tmp/main data dump --donors > tmp/backup.tsv

To restore the backup, load it into a new catalog.

    tmp/main tmp/restored init
    tmp/main tmp/restored load --format donors tmp/backup.tsv

```
added 21 facts
```

Carry backups on a USB stick if you like, but don't keep the catalog itself on one. Most sticks use
FAT or exFAT, where a catalog isn't promised to survive a power cut.

## Commands

Each command follows the name of the catalog's folder.

| Command | What it does |
|-|-|
| `init` | Makes an empty catalog. |
| `add S P V`, `remove S P V` | Adds or removes one fact. |
| `load FILE... [--format FORMAT] [--donor NAME]`, and `unload` likewise | Adds or removes all the files' facts, or none. `-` is standard input. |
| `withdraw NAME` | Takes back all that a donor gives. |
| `query TEXT [--explain] [--tabs] [--broader PROPERTY]... [--range NAME=LOW..HIGH]...` | Prints the matches. |
| `dump [--index spo\|pos\|osp] [--donors]` | Prints every fact, as `load` reads them. With `--donors`, there's a line for each of its donors. |
| `donors` | Lists each donor, how many facts they give, and how many of those nobody else gives. |
| `shapes` | Counts the subjects that have each set of properties. |
| `check` | Verifies the pages, and that the indexes, the counts and the record of donors agree. |
| `compact` | Gives back the space of old pages. Changes also do that from time to time. |

The exit code is 1 if a file can't be read or written, 2 for a mistake in the input, and 3 if the
catalog is damaged. It's 101 if the output can't be written, or 1 for `dump`, and a change is then
already saved.

## Loading

`--format` applies to all of the command's files, `-` included, whatever their names.

| Format | What a file holds |
|-|-|
| `facts` | A fact on each line, with tabs between its parts, as `dump` prints them. |
| `donors` | The same with a donor as a fourth part, as `dump --donors` prints them. Nothing is renamed, and just those gifts are given or taken back. |
| `commas`, `semicolons`, `tabs`, `bars` | A CSV table with that separator. The first column has the subjects, and the first row has the properties. |

Without it, a `.csv` file is a table, and its first row alone decides the separator. If that row
holds a tab, or more than one kind of separator outside double quotes, the file is refused until you
give `--format`. Any other file has a fact on each line.

Three things are easy to get wrong.
- **A three-column table under another name is taken for facts,** header and all, if it has tabs
  between its cells. Load it with `--format tabs`.
- **One name is one subject.** If two catalogs both have an item `17`, those become one item with
  the titles and authors of both, unless you load each with its own `--donor`.
- **`remove`, and `unload` with no donor named, remove a fact whoever gave it.** Nobody gives it
  after that.

In a file of facts, `#` starts a comment line, and `\\`, `\#`, `\t`, `\n`, `\r` and `\u001b` are
escapes. A line that begins like `#17`, with no white space after the `#`, is refused if it has just
three parts and none is blank. Write `\#` for a fact, or `# ` for a comment.

## Queries

A query is a list of patterns with commas between them. Each has a subject, a property and a value.

| Write | For |
|-|-|
| `?book` | Anything. It's the same thing wherever that name appears. |
| `алгебр`, `"Д. Батбаяр"` | Just that term. Inside quotes, `""` is a quote. |
| `title\|нэр` | Any of these terms, for catalogs that use different words. |
| `under математик` | That topic or any narrower one, by facts such as `алгебр broader математик`. `--broader` names properties to use in place of `broader`. |
| `optional { … }` | Patterns that fill in their variables if they all match, and otherwise leave them blank. These can nest. |
| `select ?a ?b where …` | Only these columns. |

Outside "straight" double quotes, any white space separates words, even a no-break space, and a term
can't begin with one of `“ ” „ « » ‘ ’`. Inside them, these are all ordinary characters.

A query is refused if an optional group uses a variable, at any depth, that the patterns around the
group require only after it, as in `b1 title ?t, optional { b1 author ?a }, ?a born ?y`. Move that
pattern into the group, or before it.

No row is printed twice. A book with two authors has a row for each, if you ask for its author.

A `select` that leaves variables out shares a long search among the rows that call for it. So
`select ?t where ?b type book, ?b topic ?t, ?l type lesson, ?l topic ?t` takes time in step with the
items, and not with their pairs: about a third of a second for 60,000. Its explanation counts the
lookups, facts and rows of the searches that were made, while "expected rows" still counts pairs.

### Explanations

With `--explain`, a query also shows the topics that it expanded and the indexes that it used.

    tmp/main data query --explain \
      '?item title|нэр ?title, ?item topic|сэдэв under математик, optional { ?item author ?author }'

```
item      title              author
book-1    Алгебр ба геометр  Д. Батбаяр
book-2    Бутархай тоо
lesson-1  Гурвалжны талбай

3 matches

under математик stands for 5 topics
  математик includes алгебр, арифметик, геометр
  арифметик includes бутархай
  бутархай includes арифметик

step                                  index  looks up           lookups  facts read  expected rows  rows
1. ?item topic|сэдэв under математик  pos    property           2        6           4.0            3
2. ?item title|нэр ?title             spo    subject            3        10          4.0            3
3. optional ?item author ?author      spo    subject, property  3        1           2.0            1

2 rows kept without a match for the optional group at step 3
```

### Ranges

This query finds the books for grades 6 to 10.

    tmp/main data query --range g=6..10 '?b title ?t, ?b grade ?g'

```
b       t                  g
book-1  Алгебр ба геометр  7
book-3  Монголын ургамал   6
```

`--range NAME=LOW..HIGH` leaves out a match if its value for `?NAME` is below LOW, is above HIGH, or
isn't a whole number. NAME ends at the last `=`. The option can be repeated, even for one variable,
and each one applies.

- A whole number is one or more of the digits 0 to 9 and nothing else, of any length. So `07` counts
  as 7, and `7а`, `7.0`, `-7` and `5-6` are left out. LOW and HIGH are written the same way, and may
  be equal. Both are needed, so for the years since 1990, write `y=1990..9999`.
- Values are printed as they're stored, and sorted as text. In a pattern, `7` still isn't `07`.
- The variable needn't be one that `select` shows. A row is printed if any match that gives it is
  left.
- **A missing optional field never removes a result.** With `optional { ?b grade ?g }`, a book that
  has no grade stays, and one that only has grades outside the range goes. To leave out both, make
  the pattern required.
- With `--explain`, the number of matches is the number of rows printed. The rest describes the
  search, which a range doesn't narrow. In a `select`, it can change the counts.

A NAME that isn't in the query, a range of another form and LOW above HIGH all exit 2.

## Donors

Two donors may both have a book numbered 17, so load each one's files with `--donor`.

    tmp/main data load --donor nom --link next sample/nom.csv sample/nom-topics.tsv
    tmp/main data query '?book next ?sequel'

```
book    sequel
nom/17  nom/18
```

`load --donor nom` records that nom gives the files' facts, and stores the subject `17` as `nom/17`,
even if it already begins with `nom/`. A donor's name is a term without a `/`. Facts that come
without one are given by `school`, as are all those in a catalog from before there were donors.

| With `--donor` | What it does |
|-|-|
| `--broader PROPERTY` | Topics are common to all, so a fact whose property is `broader` is never renamed. This names properties in its place, and can be repeated. |
| `--link PROPERTY` | Renames that property's values too, as in `nom/17 next nom/18`. It can be repeated. Other values stay as they are. |
| `--shared-names` | Renames nothing, for items that are named by ISBN. |
| `--replace` | On a load, makes the files all that the donor gives, in one change. Files with no facts are refused. |

When a donor sends a new edition, `--replace` puts it in place of the old one. `withdraw` takes back
everything that they gave.

    tmp/main data load --donor nom --link next --replace sample/nom-new.csv sample/nom-topics.tsv
    tmp/main data withdraw nom

```
removed 6 facts
```

Several donors can give one fact, and it stays as long as any of them does. `unload --donor` takes
back only that donor's gifts. It renames as `load` does, so give it the same options. The numbers
that are printed count the facts that the catalog gained or lost, so a second donor's gift adds 0.

## Looking after a catalog

### If it's damaged

Damage in one index can stop any query. If another is whole, name it in `dump --donors --index`, and
`load --format donors` that into a new catalog. If the record of donors is damaged, restore a
backup. Without one, a plain `dump` and `load --format facts` still save the facts.

### If the disk fills up

If the disk has room for a change but not for compacting, the change is saved and reported as usual,
and a later one compacts once there's room. If the change itself doesn't fit, or `compact` has no
room, the exit code is 1. In each case the unfinished copy is gone when the command ends.

### Moving and copying it

You can move a restored catalog into place, or switch a symbolic link to it, at any time. A command
that's under way carries on in the folder that it began on, and leaves the new one alone.

A hard-linked copy, as `cp -al` and snapshot backups make, is a separate catalog. A change to a
catalog that shares its pages file first copies the live pages to a file of its own, and exits 1 if
there's no room for that.

Once this program has written to a catalog, versions from before there were donors can't open it,
and call it damaged.

### Other files in its folder

The catalog reserves these names in its folder, and may overwrite or delete what has them. Any other
file there is left alone.
- `catalog.head`, and its present pages file, `catalog-N.pages`.
- The pages files numbered N − 1 and N + 1. N starts at 1, and goes up by one with each compaction
  and each change to a hard-linked catalog. So a higher number may come to be reserved in time.
- Hidden drafts of its own files, such as `.catalog.head.….saving~`.

If a folder has no head, a file like `catalog-2026.pages` with any number and any bytes is taken for
a catalog that has lost its head. So run `init` before you put such a file there.

## Known limits

Two kinds of query are known to take minutes if many books have the same author, such as "unknown".
- One finds the books that two donors both gave, where the donors use different words:
  `?a title ?t, ?b нэр ?t, ?a author ?p, ?b зохиогч ?p`. With `title|нэр` and `author|зохиогч` on
  both sides, it takes about a second on 160,000 facts.
- The other pairs two grades' books by their author:
  `?a grade 7, ?a author ?p, ?b author ?p, ?b grade 8`. With `?b grade ?g` and `--range g=8..8` in
  place of the last pattern, it takes under a second on 360,000 facts.

The program also works in these ways, which can surprise you.
- Without `--donor`, a second `--format` isn't refused. The last one applies to every file.
- Nothing shows that a backup or a donor's file is whole. One that's cut off in a line's last part
  still loads, and `--replace` then takes back the rows that are missing.
- A line such as `#17 title A` that ends in a tab has four parts, so it's skipped as a comment.
- In a file of facts, a backslash that wasn't meant as an escape is still read as one, so `\theta`
  is stored as `heta`.
- A table's heading loads as a row if it comes again, as it does when two CSV files are joined.
- `--format tabs` treats quotes as CSV does, so if two rows end with a ditto mark `"`, the second
  becomes part of the first one's last cell.
- `--donor` renames a topic in any fact about it that doesn't lead to a broader one. So
  `алгебр label Algebra` is stored under `nom/алгебр`, while the books' topic stays `алгебр`.
- `--replace` and `withdraw` accept a donor that gives nothing. If you type `Nom` for `nom`,
  `--replace` leaves each book in the catalog twice, and `withdraw` removes nothing.
- A range doesn't shorten a search, so `?b grade 7` can be much quicker than `--range g=7..7`.
- A range keeps a book whose optional grade is missing, so it lists every ungraded book.
- `query --tabs` always prints its heading, so piping it into `load -` adds that as a fact.
- Long values take a lot of disk. 100 MB of 5,000-byte summaries take 700 MB, and took 1.8 GB after
  a second donor gave them and the first was withdrawn.
- Only a backup can rescue a catalog whose head is damaged, or whose pages file has lost its end.

## What's proved, and what's tested

The compiler has checked a proved rule for every possible input. A tested rule has only been tried
on examples, many of them generated.

The proofs begin once a command has been read. Turning its options, files and text into a change or
a query is only tested, and so are the words and numbers that it prints.

### The indexes

These rules are proved, provided that each page reads back as it was written (src/contents.stet):
- No command saves indexes that hold different facts, unless they already differed or were damaged.
- A change that involves no donor adds or removes just the given facts, in all three indexes. Each
  index stays in order, and knows how many facts it has.
- A compaction keeps exactly the same facts.

These are proved too:
- A change or a compaction syncs the pages file before it replaces the head, and succeeds only if it
  has replaced the head. It tries once, though a change may start again if the disk fills up.
- A change is reported only after its head is saved. A compaction clears away its old pages file
  only after that, too.
- Clearing away only ever removes a pages file whose number is within one of the head's.
- The bytes of a key, a page or the head decode to what they were made from.

As the program runs, it compares the head and each page that it reads with their checksums.

These are only tested:
- Those bytes are all written, to the right place in the right file, and come back from there.
- Clearing away old or unfinished pages spares those that the catalog still needs.
- After a crash, the catalog is as the last saved head describes it. A simulation tries kills, power
  cuts and disk failures at the file operations of each command that writes, and a script kills the
  real program at several stages of `load`, `unload`, `compact`, an `unload` that also compacts, and
  `load --replace`.
- A change is saved if its own pages fit, and a full disk leaves no unfinished copy. That's tried on
  a simulated disk, with amounts of room on both sides of what each step needs.
- Commands that run at once act as if they took turns.
- Writing to a catalog leaves its hard-linked copies as they were, and so too a catalog that takes
  its folder's place, and the files in its folder whose names it doesn't reserve.
- Damage is reported, and isn't taken for a missing fact or hidden by a compaction.

### Donors

A gift is one fact from one donor.

These rules are proved, provided that the catalog was sound before, that pages read back, and that
looking up facts and their donors finds just what's stored:
- In whatever a command saves, a fact is there exactly when some donor gives it.
- A change gives or takes back just the gifts that it's asked to (src/changes.stet). So taking back,
  withdrawing or replacing one donor's gifts never changes another's. A compaction keeps them all.

These are proved too:
- In a catalog from before there were donors, the school gives every fact and nobody else does.
- Renaming puts the donor's name before a fact's subject, and before the value of a `--link`
  property. It changes nothing with `--shared-names`, or in a fact that leads to a broader topic.
- Two renamed items only get one name if they had the same name and the same donor. An item that's
  loaded as `nom/17` without renaming is still the same item as nom's `17`.

These are only tested:
- Looking up facts and their donors finds what's stored. Random changes are compared with a plain
  set of gifts.
- `--donor` passes every fact through the renaming.
- Facts and donors stay together through crashes, full disks and commands that run at once.
- A catalog from before there were donors still opens.
- `dump --donors` loads back as the same gifts.

### Queries

These rules are proved:
- Expanding a query's topics ends, and so does explaining its answer, whatever loops there are.
- Given the links between topics, expanding `under` finds the named topics and all that are under
  them, each once, and no others.
- The plan has each of the query's patterns, whatever the estimates say. A required one stays
  required, and an optional one stays in its group.
- An answer has no row twice, and a line is printed for each row.
- A range admits just the whole numbers from its low end to its high one, whatever their length or
  leading zeros. It also admits a match that has no value for its variable.

These are proved, provided that each step of the plan finds just the facts that fit its pattern
(src/meaning.stet):
- The answer has every match of the chosen plan that's within all the ranges, and nothing else. So
  a range never adds or alters a row, and sharing searches changes none. That every plan has the
  same matches is only tested.
- Whatever meets the required patterns is in the answer, with or without its optional fields, unless
  a range rules out a value that it has.
- An optional group that has a match never leaves its fields blank.

These are only tested:
- Searching an index finds just a step's facts.
- `under` is expanded by all the catalog's links, read the right way around, and its pattern then
  searches for the topics that were found.
- A bad `--range` is refused, and so is a query whose optional group is out of place.
- The rows come in order, with or without ranges.
- Parsing, searching, planning and matching end. None of them follows the topics' links.
- The whole answer is right, whichever plan is chosen. It's compared with a plain model's on
  generated catalogs and random plans, and with SQLite's on about 40,000 facts. Both comparisons use
  indexes of many pages, removals, compactions, `under a|b` and several `--broader` properties.
  Answers with ranges are compared with the model's on small catalogs, and not with SQLite's.
- A query stays quick when one term has most of the facts, and a `select` doesn't go through every
  pair. That's tried on a few kinds of query, and a bad estimate can still make another slow, as
  [Known limits](#known-limits) shows.
- The counts of shapes are right, and the estimates and the planner's choices are as expected.

### Loading

It's proved that a file with a tab on its first line, such as a dump, is never read as a table
unless the reader is told the separator, as `--format` does.

Choosing the reader by a file's name or `--format` is only tested. So are the formats' other rules,
and that a dump loads back as the same facts.

## How it works

The command is in src/main.stet. It leaves its input to src/arguments.stet and src/loading.stet, and
its output to src/reports.stet.

Each fact is in three indexes, which sort it in three ways. They're copy-on-write B+ trees
(src/tree.stet) in one append-only file (src/pages.stet). A head file names all three roots
(src/heads.stet), and counts each set of properties (src/census.stet). A change adds new pages
(src/updates.stet), syncs them and then replaces the head, so the indexes can't change separately
(src/store.stet). The files' names, and what's cleared away, are in src/folders.stet.

The record of donors is a fourth tree under the same head (src/ledger.stet), which queries never
read. A fact that it doesn't mention is the school's alone.

A query is parsed (src/query.stet), and then src/answers.stet takes it through the rest. Its topics
are expanded (src/goals.stet). The planner (src/plan.stet) keeps taking the pattern that should
leave the fewest rows, unless that would repeat a long search for every row. It judges by the
indexes' counts, and by how often a property occurs with those already matched (src/estimates.stet).
Optional groups come last, and src/engine.stet runs the plan. If a step meets many facts that don't
fit, it looks up more parts of its pattern, and the explanation says so. Ranges (src/ranges.stet)
judge each finished match, before its columns are selected.

If a `select` meets a long search for a second time, it keeps what that finds, and uses it from then
on (src/memo.stet). Of the rows that the answer can't tell apart, only one is completed.

The tests in src/commands/ run the whole command on a simulated machine, with a file for each
subject. The scripts in test/ run the built program. To check a change, run `stet prove --thorough`
and then `stet test --thorough --scripts`.

A million facts load in about a second, using 250 MB of memory, and take 45 MB on disk. A narrow
query on them takes about a tenth of a second or less. A load, an answer and `check` each hold their
facts in memory. With `--donor`, that load takes about two seconds and 400 MB, and the record needs
a third more disk. `donors`, `withdraw`, `--replace` and `dump --donors` read the whole catalog, and
hold the record in memory. Restoring a million gifts takes about three seconds and 800 MB.

# Reviews

## 2027-01-08, of f42ce50

### What I tried
- About 2,700 random changes (loads, unloads, replacements, withdrawals, compactions and restores)
  and 4,900 random queries with nested optional groups, looping topics, `select` and ranges, against
  a model of my own. Every answer, count and dump agreed.
- Odd CSV and fact files, joined and cut files, odd ranges, and a 100 MB value through a dump.
- Four writers at once, 300 runs under a timed kill, a dump piped into its own catalog, a cut pages
  file, an old head put back, and symbolic and hard links.
- The time of about 1,000 random queries on a million facts, 100,000 subjects of nearly as many
  shapes, and 200 donors of the same facts.

### Bugs

**1. Changing a hard-linked copy of a catalog destroys the original.** Snapshot backups such as
`cp -al` and rsnapshot make such copies.

    tmp/main a init; tmp/main a add b1 title A
    cp -al a b
    tmp/main a add b2 title B    # added 1 fact
    tmp/main b add b3 title C    # added 1 fact
    tmp/main a dump

`a` should still hold b1 and b2, since a change that's reported stays saved (rule 2 in NOTES.md).
Refusing to change `b` would do. Instead `b`'s change succeeds with no warning, and `a dump` exits 3
with "the page at byte 4096 has the wrong checksum". `--index pos` and `--index osp` fail too, so
README.md's rescue doesn't work, and b2 is in neither catalog. `b compact` in place of `b add` also
leaves `a` damaged. Only reading `b` does no harm.

**2. Finding the books that two donors both gave takes minutes, if they use different words.**

    rows() { awk 'BEGIN { for (i = 0; i < 40000; i++)
      print i ",T" int(i / 2) "," (i % 3 ? "A" i : "unknown") }'; }
    (echo id,title,author; rows) > nom.csv; (echo id,нэр,зохиогч; rows) > gerel.csv
    tmp/main c init
    tmp/main c load --donor nom nom.csv; tmp/main c load --donor gerel gerel.csv
    tmp/main c query --explain '?a title ?t, ?b нэр ?t, ?a author ?p, ?b зохиогч ?p'

It should take about a second on these 160,000 facts. The first two patterns alone take 0.2 s, and
the other two only take rows away. With `title|нэр` and `author|зохиогч` on both sides it takes
0.6 s. Instead the 40,000 rows took 108 s, and step 3 made 177,822,222 rows where it expected
59,533. README.md admits that a bad estimate can make a query slow, but catalogs that use different
words are what SPEC.md is about.

**3. Asking which topics have both a book and a lesson takes over a minute, for ten rows.**

    awk 'BEGIN { print "id,type,topic"; for (i = 0; i < 60000; i++)
      print i "," (i % 2 ? "book" : "lesson") ",t" int(i / 6000) }' > items.csv
    tmp/main d init; tmp/main d load items.csv
    tmp/main d query --explain 'select ?t where ?b type book, ?b topic ?t, ?l type lesson, ?l topic ?t'

It should take under a second on these 120,000 facts, since the topics that have a book take 0.1 s.
Instead it took 77 s, and step 3 made 180,000,000 rows. The estimates were exact, so this isn't the
gap that README.md names.

### For the owner to decide
These may be deliberate, but each could hurt a user.
- **Should a second `--format` be refused?** Without `--donor`, the last one wins for every file.
  `load --format facts f.tsv --format tabs t.tsv` exits 0 and reads f.tsv as a table. Its lines
  `b1 title A` and `b2 title B` become the facts `b2 A B` and `b2 title title`.
- **Should a backup show that it's whole?** A `dump --donors` without its last three bytes restores
  with exit 0, and gives its last fact to a new donor, `ger`, in place of `gerel`. Likewise
  `--replace` with a CSV file that's cut in a row's last cell stores half an author's name, and takes
  back the later rows.
- **Should a range shorten the search?** README.md says that it doesn't. On 100,000 books,
  `select ?t where ?a topic ?t, ?a grade 7, ?b topic ?t, ?b grade 8` took 51 s (bug 3). With
  `--range g=7..7 --range h=8..8` in place of the two grades, I stopped it after 500 s.
- **Should a range keep a book that has no grade,** if the grade is optional? It does, as NOTES.md
  asks about. So a search for grades 1 to 2 lists every ungraded book.
- **Should a donor's other facts about a topic be renamed?** With `--donor nom`,
  `алгебр label Algebra` is stored under `nom/алгебр`, while the books' topic stays `алгебр`. So a
  query for the labels of a book's topics finds nothing.
- **Should a line such as `#17 title A` with a tab at its end be refused?** It has four parts, so
  it's skipped as a comment, with no warning.
- **Should a table's heading be refused when it comes again?** Two CSV files that were joined load
  with an extra fact, `id title title`.
- **Is this much disk all right for long values?** 20,000 summaries of 5,000 bytes, 100 MB in all,
  take 700 MB. After a second donor gave them too and the school was withdrawn, it was 1.8 GB.

One harmless exception to NOTES.md: a catalog that has never held a fact and has lost its head is
called "no catalog" (exit 1), and not damaged.

## 2027-01-08, of 5ca0c24

The code is the same as in the review above, so its bugs still stand.

### What I tried
- A catalog replaced during a load, one inside another, other files in its folder, a slow dump during
  a compaction, closed or full output, and writes stopped by a limit on a file's size.
- 600 flipped bits and zeroed blocks in a catalog with three donors, each followed by ten reads, a
  change and the same reads again. Each read was right or exited 3, and `check` missed none that
  mattered. If the head was whole, a plain dump by some index always saved the facts.
- Optional groups that come before required patterns, arguments that look like options, and about
  twenty more odd files.
- The time of about twenty queries of the kinds that teachers ask, on up to 580,000 facts and 20,000
  topics, and beside values of up to 1 MB.

### Bugs

**1. Replacing a catalog's folder during a change destroys the replacement.** README.md has a backup
restored into a new catalog, and moving that into place is the natural next step.

    awk 'BEGIN { for (i = 0; i < 1000000; i++) print i "\ttitle\tT" i }' > big.tsv
    tmp/main data init; tmp/main new init; tmp/main new add b1 title A
    tmp/main data load big.tsv &
    until [ -s data/catalog-1.pages ]; do sleep 0.01; done
    mv data old; mv new data; wait
    tmp/main data dump

`data` should still hold b1, and the load should either fail or be saved in one of the two catalogs
(rule 2 in NOTES.md). Instead, in three tries of three, the load prints "added 1,000,000 facts" and
exits 0. Then `old` has no facts, and `data dump` exits 3 with "the pages file is cut short" for all
three indexes. If `new` has been compacted once, its pages file is deleted. The same happens if
`data` is a symbolic link that's switched with `ln -sfn`.

**2. A change deletes a document in the catalog's folder if it's named like `catalog-2026.pages`.**
Apple's word processor gives its documents that ending.

    tmp/main docs init; echo essay > docs/catalog-2026.pages
    tmp/main docs add b1 title A; ls docs

The document should stay, since the program didn't make it, and nothing says that the folder can't
hold other files. Instead it's gone, with exit 0 and no warning. If that name is a folder with a file
in it, the `add` is saved but exits 1 with "the folder isn't empty", and so does `compact`.

**3. A query about one named book lists other books' authors as its own.**

    printf 'id,title,author,born\nb1,A,Bat,\nb2,B,Dorj,\nBat,,,1950\nDorj,,,1960\n' > e.csv
    tmp/main e init; tmp/main e load e.csv
    tmp/main e query 'b1 title ?t, optional { b1 author ?a }, ?a born ?y'

It should exit 2, since NOTES.md says that a query is refused if an optional group would tie a later
pattern to the rest. This is that rule's own example with `b1` for `?b`, and
`?b title A, optional { ?b author ?a }, ?a born ?y` is refused. Instead it exits 0, and prints
`A Dorj 1960` as well as `A Bat 1950`, though Dorj didn't write A.

**4. Pairing grade 7 books with grade 8 books by the same author takes minutes,** if the books for
other grades have the author "unknown".

    awk 'BEGIN { print "id,grade,author"; for (i = 0; i < 180000; i++)
      print i "," i % 12 + 1 "," (i % 12 < 4 ? "unknown" : "A" int(i / 12)) }' > g.csv
    tmp/main g init; tmp/main g load g.csv
    tmp/main g query --explain '?a grade 7, ?a author ?p, ?b author ?p, ?b grade 8'

It should take under a second on these 360,000 facts, since with `?b grade ?g` and `--range g=8..8`
it takes 0.2 s. Instead the 15,000 rows took 194 s, with nothing else running, and step 3 made
225,000,000 rows. Half as many books took 43 s. README.md admits that a bad estimate can make a query
slow. Unlike bug 2 of the review above, this needs just one donor, and no match has an unknown author.

### For the owner to decide
- **Should there be a rescue when a pages file loses its end?** With one byte cut off, which was only
  padding, `dump` prints no facts and says that the file is cut short. There's no rescue for a
  damaged head either. In both cases every page is whole, and only a backup helps.
- **Should `--replace` and `withdraw` refuse a donor that gives nothing?** With `Nom` typed for `nom`,
  `load --replace` exits 0 and leaves each book in the catalog twice. `withdraw Nom` prints "removed 0
  facts", as it would for a real donor whose facts are all shared.
- **Should `--format tabs` treat quotes as CSV does?** If two rows in a row end with a ditto mark `"`
  for the author, the load exits 0. The second book is lost, and its row becomes the first's author.
- **Should a file of facts warn of a backslash that wasn't meant as an escape?** The value `\theta`
  is stored as `heta`, and `D:\new\texts` with a line break and a tab in it.
- **Should `query --tabs` be able to leave out its heading?** Piping `query --tabs '?s ?p ?v'` into
  `load -` adds the fact `s p v`.

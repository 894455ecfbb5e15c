# Reviews

## 2027-01-08, of f42ce50

### What I tried
- About 2,700 random changes (loads, unloads, replacements, withdrawals, compactions and restores)
  and 4,900 random queries with nested optional groups, looping topics, `select` and ranges, against
  a model of my own. Every answer, count and dump agreed.
- Odd CSV and fact files, joined and cut files, odd ranges, and a 100 MB value through a dump.
- Four writers at once, 300 runs under a timed kill, a dump piped into its own catalog, a cut pages
  file, an old head put back, and symbolic and hard links.
- The time of about 1,000 random queries on a million facts, 100,000 subjects of nearly as many
  shapes, and 200 donors of the same facts.

### Bugs

**1. Changing a hard-linked copy of a catalog destroys the original.** Snapshot backups such as
`cp -al` and rsnapshot make such copies.

    tmp/main a init; tmp/main a add b1 title A
    cp -al a b
    tmp/main a add b2 title B    # added 1 fact
    tmp/main b add b3 title C    # added 1 fact
    tmp/main a dump

`a` should still hold b1 and b2, since a change that's reported stays saved (rule 2 in NOTES.md).
Refusing to change `b` would do. Instead `b`'s change succeeds with no warning, and `a dump` exits 3
with "the page at byte 4096 has the wrong checksum". `--index pos` and `--index osp` fail too, so
README.md's rescue doesn't work, and b2 is in neither catalog. `b compact` in place of `b add` also
leaves `a` damaged. Only reading `b` does no harm.

**2. Finding the books that two donors both gave takes minutes, if they use different words.**

    rows() { awk 'BEGIN { for (i = 0; i < 40000; i++)
      print i ",T" int(i / 2) "," (i % 3 ? "A" i : "unknown") }'; }
    (echo id,title,author; rows) > nom.csv; (echo id,нэр,зохиогч; rows) > gerel.csv
    tmp/main c init
    tmp/main c load --donor nom nom.csv; tmp/main c load --donor gerel gerel.csv
    tmp/main c query --explain '?a title ?t, ?b нэр ?t, ?a author ?p, ?b зохиогч ?p'

It should take about a second on these 160,000 facts. The first two patterns alone take 0.2 s, and
the other two only take rows away. With `title|нэр` and `author|зохиогч` on both sides it takes
0.6 s. Instead the 40,000 rows took 108 s, and step 3 made 177,822,222 rows where it expected
59,533. README.md admits that a bad estimate can make a query slow, but catalogs that use different
words are what SPEC.md is about.

**3. Asking which topics have both a book and a lesson takes over a minute, for ten rows.**

    awk 'BEGIN { print "id,type,topic"; for (i = 0; i < 60000; i++)
      print i "," (i % 2 ? "book" : "lesson") ",t" int(i / 6000) }' > items.csv
    tmp/main d init; tmp/main d load items.csv
    tmp/main d query --explain 'select ?t where ?b type book, ?b topic ?t, ?l type lesson, ?l topic ?t'

It should take under a second on these 120,000 facts, since the topics that have a book take 0.1 s.
Instead it took 77 s, and step 3 made 180,000,000 rows. The estimates were exact, so this isn't the
gap that README.md names.

### For the owner to decide
These may be deliberate, but each could hurt a user.
- **Should a second `--format` be refused?** Without `--donor`, the last one wins for every file.
  `load --format facts f.tsv --format tabs t.tsv` exits 0 and reads f.tsv as a table. Its lines
  `b1 title A` and `b2 title B` become the facts `b2 A B` and `b2 title title`.
- **Should a backup show that it's whole?** A `dump --donors` without its last three bytes restores
  with exit 0, and gives its last fact to a new donor, `ger`, in place of `gerel`. Likewise
  `--replace` with a CSV file that's cut in a row's last cell stores half an author's name, and takes
  back the later rows.
- **Should a range shorten the search?** README.md says that it doesn't. On 100,000 books,
  `select ?t where ?a topic ?t, ?a grade 7, ?b topic ?t, ?b grade 8` took 51 s (bug 3). With
  `--range g=7..7 --range h=8..8` in place of the two grades, I stopped it after 500 s.
- **Should a range keep a book that has no grade,** if the grade is optional? It does, as NOTES.md
  asks about. So a search for grades 1 to 2 lists every ungraded book.
- **Should a donor's other facts about a topic be renamed?** With `--donor nom`,
  `алгебр label Algebra` is stored under `nom/алгебр`, while the books' topic stays `алгебр`. So a
  query for the labels of a book's topics finds nothing.
- **Should a line such as `#17 title A` with a tab at its end be refused?** It has four parts, so
  it's skipped as a comment, with no warning.
- **Should a table's heading be refused when it comes again?** Two CSV files that were joined load
  with an extra fact, `id title title`.
- **Is this much disk all right for long values?** 20,000 summaries of 5,000 bytes, 100 MB in all,
  take 700 MB. After a second donor gave them too and the school was withdrawn, it was 1.8 GB.

One harmless exception to NOTES.md: a catalog that has never held a fact and has lost its head is
called "no catalog" (exit 1), and not damaged.

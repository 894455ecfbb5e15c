# Notes

## Open questions
- Should the reserved names stay put? They follow the pages file's number, as the ticket allows, so
  a document named `catalog-5.pages` is safe in a new catalog, but not after three compactions.
- Should `init` work in a folder that holds only a document named like `catalog-2026.pages`? It
  looks just like a catalog that has lost its head, so it's reported as one, and the document stays.

## Rules that must always hold
1. After any crash, all three indexes hold exactly the same facts.
2. A change is saved whole or not at all, and once I'm told that it's saved, it stays saved.
3. A missing optional field never removes a result, even if a range is on that field.
4. An item that's reached through several narrower topics appears once.
5. A loop in the topic hierarchy never hangs a query.
6. I get every match and nothing else, whatever order and indexes the planner chooses.
7. A damaged file is reported, and never gives me a wrong answer.
8. Loading a dump into an empty catalog gives exactly the dumped facts or is refused, whatever the
   file is called. With `--format facts` a plain dump always gives them. Only naming a table's
   format, or a `--donor` that renames them, overrides this.
9. Wherever the disk fills up, a change is saved whole or not at all, all three indexes hold the
   same facts, and a change that I'm told of stays saved.
10. A fact is in the catalog exactly when some donor gives it, even after a crash or a full disk.
11. Taking back or replacing one donor's gifts never changes another's.
12. Items that were renamed for different donors never become one.
13. Loading `dump --donors` into an empty catalog with `--format donors` gives exactly the same
    facts, from the same donors.
14. A range never adds or alters a row. Each row that's printed with it is also printed without it,
    in the same order.
15. A command never harms another catalog, even one that shares its files by hard links, or takes
    its folder's place while it runs.
16. A command never harms a file whose name the catalog doesn't reserve. README.md lists those.

Surviving a power cut isn't promised on FAT or exFAT.

## Other rules
- A catalog is a set of gifts: giving a fact that the same donor already gives, or taking back one
  that they don't, changes nothing. So a command that failed or was cut off is safe to run again. It
  may already have been saved.
- `school` is a donor like any other. It can be withdrawn or replaced, and `--donor school` renames
  `17` to `school/17`.
- A command names one donor. A second `--donor` is refused, since it would otherwise put two donors'
  items under one name. With `--donor`, only `--broader` and `--link` can be repeated.
- `--link` gives way to the other options: it renames nothing with `--shared-names`, or in a fact
  that leads to a broader topic.
- `--replace` is refused if its files hold no fact between them. An empty file among others is
  fine.
- With `--format donors`, a line that begins like `#17` is refused if it has just four parts and
  none is blank.
- `init` leaves an existing catalog alone. If one of a catalog's two files is lost, every command
  reports it as damaged, `init` included.
- Changes take turns. A query waits for a change that's under way, and then sees no later one.
- A change begins before it reads its input. If its folder is then moved, it's still saved there.
- The catalog's two files can't themselves be symbolic links. Its folder can.
- Terms are trimmed and put in Unicode's composed form (NFC). They can't be blank or hold a zero
  byte. Except to `--range`, numbers are only text, so `7` isn't `07`, and `10` sorts before `7`.
- Case counts in terms, so `Алгебр` isn't `алгебр`.
- Input that isn't UTF-8 is refused, and so is a file whose lines end in CR alone.
- Files with a fact on each line can be joined, since any line may begin with a byte-order mark.
- A table's empty lines are skipped, even before its first row. It needs at least two columns, and
  each row needs as many cells as the first has.
- A tab in a `.csv` file's first row calls for `--format` even if it's inside quotes.
- All the topics in a loop are under each other.
- Two optional groups can only share a variable that the patterns around them fill in. Each group
  needs a pattern of its own, and groups nest at most 100 deep, counting the query itself.
- An optional group that's written last never ties required patterns together. If they share no
  variable, each match of one is paired with each of the other.
- The patterns around a nested group include those of all the groups that it's inside. So it can use
  a variable that any of those has required before it, even if another requires it again later.
- The narrow no-break space before a suffix in Mongolian script separates a query's words too, so a
  term that has one needs quotes.
- A query needs a variable. Its rows are sorted by code point, from the first column on.
- The NAME in a `--range` is trimmed and composed as a term is. LOW and HIGH aren't trimmed.
- A change compacts the catalog once old pages outweigh the live ones, and then needs room on the
  disk for a second copy of the live ones. The files keep their permissions.
- A change to a catalog whose pages file is hard-linked compacts it first, and not again afterward.
- Even a removal needs room for the pages that it rewrites, and for a new head.
- A change that meets damage while compacting exits 3, and isn't saved.
- An explanation lists a narrower topic once under each broader one, however many facts link them.

# Notes

## Rules that must always hold
1. Whatever crashes, and wherever the disk fills up, a change is saved whole or not at all, and once
   I'm told that it's saved, it stays saved. All three indexes hold exactly the same facts, and a
   fact is there exactly when some donor gives it. A power cut on FAT or exFAT is the one exception.
2. A damaged file is reported, and never gives me a wrong answer.
3. A command never harms a file whose name the catalog doesn't reserve. Nor does it harm another
   catalog, even one that shares its files by hard links, or takes its folder's place while it runs.
4. I get every match and nothing else, whatever order and indexes the planner chooses. An item
   that's reached through several narrower topics appears once.
5. A missing optional field never removes a result, even if a range is on that field.
6. A loop in the topic hierarchy never hangs a query.
7. A range never adds or alters a row. Each row that's printed with it is also printed without it,
   in the same order.
8. Loading a dump into an empty catalog gives exactly the dumped facts or is refused, whatever the
   file is called. With `--format facts` a plain dump always gives them, and with `--format donors`
   a `dump --donors` always gives them from the same donors. Only naming a table's format, or a
   `--donor` that renames them, overrides this.
9. Taking back or replacing one donor's gifts never changes another's, and items that were renamed
   for different donors never become one.

## Other rules

### Terms and input
- Terms are trimmed and put in Unicode's composed form (NFC). They can't be blank or hold a zero
  byte. Case counts, so `Алгебр` isn't `алгебр`.
- Input that isn't UTF-8 is refused, and so is a file whose lines end in CR alone.
- Files with a fact on each line can be joined, since any line may begin with a byte-order mark.
- With `--format donors`, a line that begins like `#17` is refused if it has just four parts and
  none is blank.
- A table's empty lines are skipped, even before its first row. It needs at least two columns, and
  each row needs as many cells as the first has.
- A tab in a `.csv` file's first row calls for `--format` even if it's inside quotes.

### Donors
- A catalog is a set of gifts: giving a fact that the same donor already gives, or taking back one
  that they don't, changes nothing. So a command that failed or was cut off is safe to run again. It
  may already have been saved.
- `school` is a donor like any other. It can be withdrawn or replaced, and `--donor school` renames
  `17` to `school/17`.
- With `--donor`, only `--broader` and `--link` can be repeated. A second `--donor` would otherwise
  put two donors' items under one name.
- `--replace` accepts an empty file, as long as another of its files has a fact.

### Queries
- A query needs a variable. Its rows are sorted by code point, from the first column on, so `10`
  comes before `7`.
- Required patterns that share no variable pair each match of one with each of the other, even if an
  optional group after them uses both.
- Two optional groups can only share a variable that the patterns around them fill in. Each group
  needs a pattern of its own, and groups nest at most 100 deep, counting the query itself.
- The patterns around a nested group include those of all the groups that it's inside. So it can use
  a variable that any of those has required before it, even if another requires it again later.
- All the topics in a loop are under each other.
- The narrow no-break space before a suffix in Mongolian script separates a query's words too, so a
  term that has one needs quotes.
- The NAME in a `--range` is trimmed and composed as a term is. LOW and HIGH aren't trimmed.
- An explanation lists a narrower topic once under each broader one, however many facts link them.

### The catalog's files
- `init` leaves an existing catalog alone.
- If one of a catalog's two files is lost, every command reports it as damaged, `init` included. The
  exception is a catalog that has never held a fact and has lost its head. That counts as no
  catalog, so `init` makes a new one, and other commands exit 1.
- The catalog's two files can't themselves be symbolic links. Its folder can.
- Changes take turns. A query waits for a change that's under way, and then sees no later one.
- A change begins before it reads its input. If its folder is then moved, it's still saved there.
- Even a removal needs room for the pages that it rewrites, and for a new head.
- A change compacts the catalog once old pages outweigh the live ones, unless it has just copied a
  hard-linked pages file. That needs room on the disk for a second copy of the live pages. The files
  keep their permissions.
- A change that meets damage while compacting exits 3, and isn't saved.

// What the commands print.
import io
import ./answers { Answer }
import ./changes { Change, Counts }
import ./columns
import ./explain
import ./facts { Order }
import ./gifts { Gift }
import ./lines
import ./rows
import ./store { Store }

pub fn print_counts(made: Change, counts: Counts) {
  added = "added {counts.gained.with_noun("fact", "facts")}"
  removed = "removed {counts.lost.with_noun("fact", "facts")}"
  Console.print(match made {
    :add(_) | :give(_) => added
    :remove(_) | :take_back(_) | :withdraw(_) => removed
    :replace(_, _) => "{added}\n{removed}"
  })
}

pub fn print_matches(answer: Answer, uses_tabs: Bool) {
  // Each row gets a line below the headings, even if all its cells are blank.
  claim Console.print.calls.size == answer.rows.size + 1

  var cells: List<List<Text>> = [answer.columns.map(name => lines.escaped(name))]
  for row in answer.rows {
    cells.push(row.map(cell => lines.escaped(rows.cell_text(cell))))
  }

  if uses_tabs {
    for row in cells { Console.print(row.join("\t")) }
  } else {
    columns.each_line(cells, line => Console.print(line))
  }
}

pub fn print_explanation(answer: Answer) {
  Console.print("\n{explain.explanation(answer).trim_end()}")
}

pub fn print_facts(take catalog: Store, order: Order) {
  io.with_stdout(print => catalog.scan(order, [], fact => print(lines.line_of(fact))))
}

pub fn print_gifts(take catalog: Store, order: Order) {
  io.with_stdout(print => catalog.scan_donors(order, (fact, donors) => {
    for donor in donors { print(lines.line_of_gift(Gift { fact, donor })) }
  }))
}

// How many facts a donor gives, and how many of those nobody else gives.
data Share { given: Int = 0, alone: Int = 0 }

fn shares_of(edit catalog: Store) -> Map<Text, Share> {
  var shares = Map<Text, Share>()
  catalog.scan_donors(
    :spo,
    (_, donors) => for donor in donors {
      edit share = shares.get_or_insert(donor, Share {})
      share.given += 1
      if donors.size == 1 { share.alone += 1 }
    },
  )

  shares
}

pub fn print_donors(take catalog: Store) {
  for entry in shares_of(edit catalog).entry_list().sorted_by(entry => entry.key[..]) {
    Console.print("{lines.escaped(entry.key)}\t{entry.value.given}\t{entry.value.alone}")
  }
}

pub fn print_shapes(catalog: Store) {
  for (subjects, properties) in catalog.census().ranked() {
    Console.print("{subjects}\t{properties.map(name => lines.escaped(name)).join("\t")}")
  }
}

pub fn print_checked(fact_count: Size) {
  Console.print("all three indexes hold the same {fact_count.with_noun("fact", "facts")}")
}

pub fn print_compacted(before: Size, after: Size) {
  Console.print("compacted {before.with_commas()} bytes to {after.with_commas()}")
}

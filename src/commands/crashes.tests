// Each command that writes, under kills, power cuts and disk failures, and beside another command.
import server/scenarios { check_all_or_nothing, check_concurrent }
import /src/main {
  DonorChange, fill_with_old_pages, output_of, summaries, whole_state, with_catalog,
  with_no_catalog, with_two_donors,
}

test "whatever fails, init makes a whole catalog or none" with scenarios {
  with_no_catalog(() => check_all_or_nothing("db init", reads: whole_state))
}

test "whatever fails, all three indexes have a change or none does" with scenarios {
  command = each("db add b3 title Physics", "db remove b1 topic algebra")
  with_catalog(() => check_all_or_nothing(command, reads: whole_state))
}

test "whatever fails, a load of many pages is whole or absent" with scenarios {
  with_catalog(() => check_all_or_nothing("db load -", input: summaries(30), reads: whole_state))
}

test "whatever fails, an unload that empties pages is whole or absent" with scenarios {
  with_catalog(() => {
    _ = output_of("db load -", summaries(50))
    check_all_or_nothing("db unload -", input: summaries(45), reads: whole_state)
  })
}

test "whatever fails, compacting loses nothing" with scenarios {
  with_catalog(() => check_all_or_nothing("db compact", reads: whole_state))
}

test "whatever fails, a change that also compacts is whole or absent" with scenarios {
  with_catalog(() => {
    fill_with_old_pages()
    check_all_or_nothing("db add b3 title Physics", reads: whole_state)
  })
}

test "whatever fails, the facts and their donors change together or not at all" with scenarios {
  command = each(DonorChange.all).arguments
  with_two_donors(() => check_all_or_nothing(command, reads: whole_state))
}

table Concurrent | arguments: Str {
  add            | "db add b3 title Physics"
  remove         | "db remove b1 topic algebra"
  dump           | "db dump"
  compact        | "db compact"
}

test "two commands at once act as if one ran after the other" with scenarios {
  (first, second) = (each(Concurrent.all), each(Concurrent.all))
  with_catalog(() => check_concurrent(first.arguments, second.arguments, reads: whole_state))
}

test "donors' changes at once act as if one ran after the other" with scenarios {
  (first, second) = (each(DonorChange.all), each(DonorChange.give, DonorChange.withdraw))
  with_two_donors(() => check_concurrent(first.arguments, second.arguments, reads: whole_state))
}

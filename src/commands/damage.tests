// A file that's lost, cut short or garbled is reported, and never gives a wrong answer.
import server/scenarios { CommandResult, run_command }
import /src/main {
  DonorChange, catalog_files, load_bulky_fact, output_of, refusal, summaries, whole_state,
  with_catalog, with_empty_catalog, with_two_donors,
}

test "a lost or damaged head is never taken for an empty catalog" with scenarios {
  with_catalog(() => {
    scenarios.write_file("db/catalog.head", "")
    for command in ["db init", "db add a b c", "db dump"] {
      expect run_command(command) == refusal(3, "db is damaged: the head file can't be read")
    }

    scenarios.remove_file("db/catalog.head")
    for command in ["db init", "db check"] {
      expect run_command(command) == refusal(3, "db is damaged: the head file is missing")
    }
  })
}

test "a lost head is reported whatever the pages file's number, but a folder isn't such a file"
    with scenarios {
  with_catalog(() => {
    for _ in 0..3 { _ = output_of("db compact") }
    scenarios.remove_file("db/catalog.head")
    expect run_command("db init") == refusal(3, "db is damaged: the head file is missing")

    scenarios.write_file("docs/catalog-2027.pages/essay.txt", "essay\n")
    expect output_of("docs init") == ""
  })
}

test "a catalog that has never held a fact and loses its head is no catalog" with scenarios {
  with_empty_catalog(() => {
    scenarios.remove_file("db/catalog.head")
    expect run_command("db dump") == refusal(1, "db has no catalog; init makes one")
    expect output_of("db init") == ""
  })
}

test "every command reports damage if either file is lost or emptied" with scenarios {
  with_catalog(() => {
    path = each("db/catalog.head", "db/catalog-1.pages")
    if each(true, false) { scenarios.remove_file(path) } else { scenarios.write_file(path, "") }
    for command in whole_state + [
      "db init",
      "db add a b c",
      "db remove a b c",
      "db load -",
      "db unload -",
      "db compact",
      "db query '?a ?b ?c'",
    ] {
      expect (command, run_command(command).exit_code) == (command, 3)
    }
  })
}

test "a pages file that's cut short or lost is reported" with scenarios {
  with_catalog(() => {
    command = each("db query '?a ?b ?c'", "db add a b c", "db compact")
    scenarios.write_file("db/catalog-1.pages", "")
    expect run_command(command) == refusal(3, "db is damaged: the pages file is cut short")
    scenarios.remove_file("db/catalog-1.pages")
    expect run_command(command) == refusal(3, "db is damaged: catalog-1.pages is missing")
  })
}

// Damages the byte of this file that `choose` picks.
fn flip_bit(path: Str, choose: fn([u8]) -> Int) {
  var contents = scenarios.read_file_bytes(path) else panic("the catalog has this file")
  at = choose(contents)
  contents[at] ^= 4
  scenarios.write_file(path, contents)
}

// The position of the last byte before the padding.
fn last_in_use(contents: [u8]) -> Int {
  contents.find_last_where(byte => byte != 0) else panic("the file isn't all padding")
}

// Damages the file where these bytes first come.
fn damage_at(path: Str, found: Str) {
  flip_bit(path, contents => contents.find_bytes(found) else panic("a page has these bytes"))
}

// A compacted file has no old pages, and the order of the others is spo, pos, osp and the ledger.
fn compact_and_damage_at(found: Str) {
  _ = output_of("db compact")
  damage_at("db/catalog-2.pages", found)
}

test "a damaged byte is reported, or else changes no answer" (position: u16) with scenarios {
  with_catalog(() => {
    before = whole_state.map(command => output_of(command))

    // The live pages are at the start of the file's second block.
    (path, start) = each(("db/catalog.head", 0), ("db/catalog-1.pages", 4096))
    flip_bit(path, contents => start + Int(position) % (last_in_use(contents) + 1 - start))

    expect run_command("db check").exit_code == 3
    for at, command in whole_state {
      ran = run_command(command)
      expect ran == CommandResult { stdout: before[at] }
        or (ran.exit_code == 3 and ran.stdout == "")
    }
  })
}

test "a damaged page never gives a query a wrong answer, and isn't compacted away" with scenarios {
  with_catalog(() => {
    _ = output_of("db load -", summaries(50) + "algebra\tbroader\tmath\nb1\ttitle\tAlgebra\n")
    _ = output_of("db compact")
    reads = [
      `db query '?b topic under math, optional { ?b title ?t }'`,
      `db query 'select ?b ?p where ?b summary ?s, optional { ?b ?p ?s }'`,
      `db query 'select ?b where ?b ?p ?v'`,
    ]

    before = reads.map(command => output_of(command))
    flip_bit("db/catalog-2.pages", contents => last_in_use(contents) * each(0..=24) / 24)

    // Compacting mustn't give the damage a new checksum, or drop the page and go on.
    expect run_command("db compact").exit_code == 3
    expect run_command("db check").exit_code == 3
    for at, command in reads {
      ran = run_command(command)
      expect ran == CommandResult { stdout: before[at] }
        or (ran.exit_code == 3 and ran.stdout == "")
    }
  })
}

test "damage that a change only meets while compacting is reported" with scenarios {
  with_catalog(() => {
    bulky = load_bulky_fact()
    damage_at("db/catalog-1.pages", "50 50")  // This is in the summary of lesson50.
    before = output_of("db dump --index pos")

    expect run_command("db unload -", input: bulky).exit_code == 3
    expect catalog_files() == ["db/catalog-1.pages", "db/catalog.head"]
    expect output_of("db dump --index pos") == before
  })
}

test "damage to the record of donors is reported, and doesn't stop a query" with scenarios {
  with_two_donors(() => {
    reads = ["db dump", "db shapes", "db query '?b topic under математик'"]
    before = reads.map(command => output_of(command))
    compact_and_damage_at("Тэгшитгэл\0gerel")
    for command in ["db check", "db donors", "db dump --donors", "db add a b c"]
        + DonorChange.all.map(each => Str(each.arguments)) {
      ran = run_command(command)
      expect (command, ran.exit_code, ran.stdout) == (command, 3, "")
    }

    expect reads.map(command => output_of(command)) == before
  })
}

test "with one index damaged, another can be dumped with its donors" with scenarios {
  with_two_donors(() => {
    _ = output_of("db add b1 topic algebra")
    before = output_of("db dump --donors")
    compact_and_damage_at("Тэгшитгэл")
    expect run_command("db dump --donors").exit_code == 3
    _ = output_of("new init")
    _ = output_of("new load --format donors -", output_of("db dump --donors --index pos"))
    expect output_of("new dump --donors") == before
  })
}

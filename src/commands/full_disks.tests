// What's saved, and what's left behind, when the disk fills up.
import server/scenarios { check_all_or_nothing, run_command }
import /src/main {
  both_catalogs, catalog_files, link_copy, load_bulky_fact, output_of, summaries, whole_state,
  with_catalog,
}

fn set_room(bytes: Int) {
  scenarios.main_host().edit_disk(disk => { disk.free_bytes = bytes })
}

test "with no room to compact, a change is saved, and a later one compacts" with scenarios {
  with_catalog(() => {
    bulky = load_bulky_fact()
    set_room(20_000)
    expect output_of("db unload -", bulky) == "removed 1 fact\n"
    expect catalog_files() == ["db/catalog-1.pages", "db/catalog.head"]

    set_room(1_000_000)
    expect output_of("db add b3 title Physics") == "added 1 fact\n"
    expect catalog_files() == ["db/catalog-2.pages", "db/catalog.head"]
    expect output_of("db check") == "all three indexes hold the same 103 facts\n"
  })
}

test "a change or a compaction that doesn't fit leaves no unfinished copy" with scenarios {
  with_catalog(() => {
    bulky = load_bulky_fact()
    before = output_of("db dump")
    set_room(2_000)
    ran = run_command(each("db unload -", "db compact"), input: bulky)
    expect (ran.exit_code, ran.stdout) == (1, "")
    expect catalog_files() == ["db/catalog-1.pages", "db/catalog.head"]
    expect output_of("db dump") == before
  })
}

test "whatever fails, a change with no room to compact is whole or absent" with scenarios {
  with_catalog(() => {
    bulky = load_bulky_fact()
    set_room(40_000)
    check_all_or_nothing("db unload -", input: bulky, reads: whole_state)
  })
}

test "wherever the disk fills up, a new edition is saved whole or not at all" with scenarios {
  // The change's own pages take under 40,000 bytes, and the copy that it then makes about 90,000.
  (room, is_saved, pages) =
    each((2_000, false, 1), (20_000, false, 1), (50_000, true, 1), (200_000, true, 2))
  with_catalog(() => {
    _ = output_of("db load --donor gerel -", summaries(100))
    others = output_of("db dump --donors")
    _ = output_of("db load --donor zaya -", "zine\ttext\t{"z".repeat(50_000)}\n")
    before = output_of("db dump --donors")

    set_room(room)
    ran = run_command("db load --donor zaya --replace -", input: "zine\ttext\tz\n")
    expect (ran.exit_code, ran.stdout)
      == if is_saved { (0, "added 1 fact\nremoved 1 fact\n") } else { (1, "") }
    expect catalog_files() == ["db/catalog-{pages}.pages", "db/catalog.head"]
    expect output_of("db dump --donors")
      == if is_saved { others + "zaya/zine\ttext\tz\tzaya\n" } else { before }
    expect output_of("db check") == "all three indexes hold the same 103 facts\n"
  })
}

test "with no room for a copy of its own, a hard-linked catalog stays as it was" with scenarios {
  with_catalog(() => {
    _ = output_of("db load -", summaries(100))
    link_copy("copy")
    before = both_catalogs.map(command => output_of(command))
    set_room(30_000)
    ran = run_command("db add b3 title B")
    expect (ran.exit_code, ran.stdout) == (1, "")
    expect catalog_files() == ["db/catalog-1.pages", "db/catalog.head"]
    expect both_catalogs.map(command => output_of(command)) == before
  })
}

// A command harms nothing but its own catalog: no hard-linked copy, no catalog that takes its
// folder's place, and no document in that folder.
import file_details
import io
import sim
import server/scenarios { CommandResult, check_all_or_nothing, run_command }
import /src/main {
  both_catalogs, fill_with_old_pages, link_copy, output_of, with_catalog, with_no_catalog,
}

const max_operations = 80

// Pauses a command before each of its file operations in turn, and calls `meanwhile`. Returns none
// if the command ended first.
fn run_interrupted(
  command: Str,
  meanwhile: concurrent fn() fails io.Error,
  first: Int = 1,
) -> CommandResult? {
  operation = each(first..=max_operations)
  (ran, paused) =
    sim.pause_at_file_operation(operation, 1m, () => run_command(command), _ => meanwhile())
  if paused is none { return none }
  expect operation < max_operations  // So no operation was left out.
  ran
}

test "a hard-linked copy is a separate catalog" with scenarios {
  with_catalog(() => {
    before = output_of("db dump")
    link_copy("copy")
    expect output_of("db add b3 title B") == "added 1 fact\n"
    if each(true, false) { _ = output_of("copy compact") }
    expect output_of("copy add b4 title C") == "added 1 fact\n"
    expect output_of("db dump") == before + "b3\ttitle\tB\n"
    expect output_of("copy dump") == before + "b4\ttitle\tC\n"
  })
}

test "whatever fails, a change to a hard-linked copy is whole or absent, and only its own"
    with scenarios {
  with_catalog(() => {
    before = output_of("db dump")
    link_copy("copy")
    check_all_or_nothing(each("copy add b3 title B", "copy compact"), reads: both_catalogs)
    expect output_of("db dump") == before
  })
}

test "hard-linked copies can both change at once" with scenarios {
  with_catalog(() => {
    before = output_of("db dump")
    link_copy("copy")
    (command, added) = each(("copy add b4 title C", "b4\ttitle\tC\n"), ("copy compact", ""))
    ran = run_interrupted("db add b3 title B", () => { _ = output_of(command) }) else return
    expect ran == CommandResult { stdout: "added 1 fact\n" }
    expect output_of("db dump") == before + "b3\ttitle\tB\n"
    expect output_of("copy dump") == before + added
  })
}

fn move_new_into_place() {
  io.rename("db", "old")
  io.rename("new", "db")
}

test "a catalog that's moved into place during a load is untouched" with scenarios {
  with_catalog(() => {
    before = output_of("db dump")
    _ = output_of("new init")
    _ = output_of("new add n1 title A")
    load = scenarios.start_command("db load -")
    load.type_text("b3\ttitle\tB\n")
    scenarios.wait(1s)
    move_new_into_place()
    load.close_input()
    expect load.wait_for_exit(1m) == 0
    expect output_of("db dump") == "n1\ttitle\tA\n"
    expect output_of("old dump") == before + "b3\ttitle\tB\n"
  })
}

fn files_of(folder: Path) -> List<(Text, List<u8>)> {
  io.list_names(folder).map(name => (copy name, io.read("{folder}/{name}")))
}

test "whenever its folder is replaced, a command only writes to the one that it began on"
    with scenarios {
  (command, compacts) = each(
    ("init", false),
    ("add b3 title B", false),
    ("add b3 title B", true),
    ("remove b1 topic algebra", false),
    ("load gift.tsv", false),
    ("unload gift.tsv", false),
    ("withdraw school", false),
    ("compact", false),
  )

  is_linked = each(false, true)
  with_catalog(() => {
    if compacts { fill_with_old_pages() }
    scenarios.write_file("gift.tsv", "b1\ttopic\talgebra\nb3\ttitle\tB\n")
    for (name, contents) in files_of("db") { scenarios.write_file("twin/{name}", contents) }
    for step in ["init", "add n1 title A", "compact"] { _ = output_of("new {step}") }
    replacement = files_of("new")
    if is_linked {
      io.rename("db", "first")
      io.rename("new", "second")
      file_details.make_symlink("first", "db")
      file_details.make_symlink("second", "new")
    }

    // A command has begun once it has made one file operation.
    ran = run_interrupted("db {command}", move_new_into_place, first: 2) else return
    expect files_of("db") == replacement
    expect ran == CommandResult { stdout: output_of("twin {command}") }
    expect files_of("old") == files_of("twin")
  })
}

test "whenever a catalog takes the place of an empty folder, init leaves it alone" with scenarios {
  with_no_catalog(() => {
    io.make_folders("db")
    for step in ["init", "add n1 title A"] { _ = output_of("new {step}") }
    replacement = files_of("new")
    ran = run_interrupted("db init", move_new_into_place) else return
    expect ran == CommandResult {}
    expect files_of("db") == replacement
  })
}

test "documents that are named like pages files stay as they are" with scenarios {
  with_catalog(() => {
    scenarios.write_file("db/catalog-2026.pages", "b9\ttitle\tZ\n")
    scenarios.write_file("db/catalog-2027.pages/essay.txt", "essay\n")
    _ = output_of(each("db add b3 title B", "db compact"))
    expect output_of("db load db/catalog-2026.pages") == "added 1 fact\n"
    expect scenarios.read_file("db/catalog-2027.pages/essay.txt") == "essay\n"
  })
}

// These tests run the real main on a simulated machine.
import server/scenarios { CommandResult, check_all_or_nothing, check_concurrent, run_command }

const every_index: List<Text> = [
  "db dump --index spo",
  "db dump --index pos",
  "db dump --index osp",
]

// Runs a command that has to succeed, and returns what it prints.
fn output_of(command: Str, input: Str = "") -> Text {
  ran = run_command(command, input: input)
  expect ran.stderr == "" and ran.exit_code == 0
  ran.stdout
}

fn refusal(exit_code: Int, message: Str) -> CommandResult {
  CommandResult { exit_code, stderr: "catalog: {message}\n" }
}

// Runs a scene on a machine whose catalog, db, has two facts.
fn with_catalog(scene: fn()) {
  scenarios.run(main, autostart: false, scene: () => {
    _ = output_of("db init")
    _ = output_of("db add b1 topic algebra")
    _ = output_of("db add b2 title Geometry")
    scene()
  })
}

test "facts are added once, removed, and listed in each order" with scenarios {
  with_catalog(() => {
    expect output_of("db add b3 author Zaya") == "added 1 fact\n"
    expect output_of("db add b3 author ' Zaya'") == "added 0 facts\n"
    (b1, b2, b3) = ("b1\ttopic\talgebra\n", "b2\ttitle\tGeometry\n", "b3\tauthor\tZaya\n")
    expect output_of("db dump") == b1 + b2 + b3
    expect output_of("db dump --index pos") == b3 + b2 + b1
    expect output_of("db dump --index osp") == b2 + b3 + b1

    expect output_of("db remove b2 title Geometry") == "removed 1 fact\n"
    expect output_of("db remove b2 title Geometry") == "removed 0 facts\n"
    expect output_of("db init") == ""
    expect output_of("db dump") == b1 + b3
  })
}

test "mistakes are refused" with scenarios {
  with_catalog(() => {
    expect run_command("bd add a b c") == refusal(1, "bd has no catalog; init makes one")
    expect run_command("db add a ' ' c")
      == refusal(2, "a subject, a property or a value can't be blank")
  })
}

test "a lost or damaged head is never taken for an empty catalog" with scenarios {
  with_catalog(() => {
    scenarios.write_file("db/catalog.head", "")
    for command in ["db init", "db add a b c", "db dump"] {
      expect run_command(command) == refusal(3, "db is damaged: the head file can't be read")
    }

    scenarios.remove_file("db/catalog.head")
    expect run_command("db init") == refusal(3, "db is damaged: the head file is missing")
  })
}

test "whatever fails, init makes a whole catalog or none" with scenarios {
  scenarios.run(
    main,
    autostart: false,
    scene: () => check_all_or_nothing("db init", reads: every_index),
  )
}

test "whatever fails, all three indexes have a change or none does" with scenarios {
  command = each("db add b3 title Physics", "db remove b1 topic algebra")
  with_catalog(() => check_all_or_nothing(command, reads: every_index))
}

table Concurrent | arguments: Str {
  add            | "db add b3 title Physics"
  remove         | "db remove b1 topic algebra"
  dump           | "db dump"
}

test "two commands at once act as if one ran after the other" with scenarios {
  (first, second) = (each(Concurrent.all), each(Concurrent.all))
  with_catalog(() => check_concurrent(first.arguments, second.arguments, reads: every_index))
}

// Adding and removing single facts, listing them, and compacting.
import server/scenarios { run_command }
import /src/main { fill_with_old_pages, output_of, refusal, whole_state, with_catalog }

test "facts are added once, removed, and listed in each order" with scenarios {
  with_catalog(() => {
    expect output_of("db add b3 author Zaya") == "added 1 fact\n"
    expect output_of("db add b3 author ' Zaya'") == "added 0 facts\n"
    (b1, b2, b3) = ("b1\ttopic\talgebra\n", "b2\ttitle\tGeometry\n", "b3\tauthor\tZaya\n")
    expect output_of("db dump") == b1 + b2 + b3
    expect output_of("db dump --index pos") == b3 + b2 + b1
    expect output_of("db dump --index osp") == b2 + b3 + b1

    expect output_of("db remove b2 title Geometry") == "removed 1 fact\n"
    expect output_of("db remove b2 title Geometry") == "removed 0 facts\n"
    expect output_of("db init") == ""
    expect output_of("db dump") == b1 + b3
  })
}

test "mistakes are refused" with scenarios {
  with_catalog(() => {
    expect run_command("bd add a b c") == refusal(1, "bd has no catalog; init makes one")

    // A mistake in the input comes before a missing catalog.
    expect run_command("{each("db", "nowhere")} add b1 ' ' A")
      == refusal(2, "a subject, a property or a value can't be blank or hold a zero byte")
  })
}

test "the counts of shapes follow each change" with scenarios {
  with_catalog(() => {
    expect output_of("db shapes") == "1\ttitle\n1\ttopic\n"
    _ = output_of("db load -", "b1\ttitle\tA\nb3\ttitle\tB\nb3\ttopic\tx\nb3\ttopic\ty\n")
    expect output_of("db shapes") == "2\ttitle\ttopic\n1\ttitle\n"
    _ = output_of("db remove b2 title Geometry")
    expect output_of("db shapes") == "2\ttitle\ttopic\n"
  })
}

test "compacting keeps every fact, and frees the old file" with scenarios {
  with_catalog(() => {
    before = whole_state.map(command => output_of(command))
    expect output_of("db compact") == "compacted 8,192 bytes to 4,096\n"
    expect whole_state.map(command => output_of(command)) == before
    expect scenarios.read_file_bytes("db/catalog-1.pages") is none
  })
}

test "a catalog that's mostly old pages compacts itself" with scenarios {
  with_catalog(() => {
    fill_with_old_pages()
    before = output_of("db dump")
    _ = output_of("db add b3 title Physics")
    expect scenarios.read_file_bytes("db/catalog-1.pages") is none
    expect output_of("db dump") == before + "b3\ttitle\tPhysics\n"
  })
}

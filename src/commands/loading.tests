// Loading and unloading files in each format, and loading a dump back.
import csv
import server/scenarios { run_command }
import /src/facts { Fact, Order }
import /src/gifts { Gift }
import /src/lines
import /src/main {
  backup, expect_refused, output_of, refusal, splits_two_ways, with_catalog, with_empty_catalog,
}

test "files of both kinds are loaded and unloaded" with scenarios {
  with_catalog(() => {
    before = output_of("db dump")
    scenarios.write_file("gift.CSV", "id,title\nb3,Physics\n")
    typed = "# A comment\r\nb3\ttitle\tPhysics\r\nb4\ttitle\tMusic"
    expect output_of("db load gift.CSV -", typed) == "added 2 facts\n"
    expect output_of("db dump") == before + "b3\ttitle\tPhysics\nb4\ttitle\tMusic\n"
    expect output_of("db unload -", typed) == "removed 2 facts\n"
    expect output_of("db dump") == before
  })
}

test "one bad line stops the whole load" with scenarios {
  with_catalog(() => {
    before = output_of("db dump")
    scenarios.write_file("good", "a\tb\tc\n")
    scenarios.write_file("bad", "d\te\tf\ng h i\n")
    expect run_command("db load good bad")
      == refusal(2, "bad, line 2: expected a subject, a property and a value, with tabs between")
    expect run_command("db load good absent") == refusal(1, "absent: no such file or folder")
    expect output_of("db dump") == before
  })
}

test "files with byte-order marks can be joined and loaded" with scenarios {
  with_catalog(() => {
    _ = output_of("db load -", "\u{feff}b3\ttitle\tMusic\r\n\u{feff}b1\ttitle\tAlgebra\r\n")
    expect output_of("db query --tabs '?b topic algebra, ?b title ?t'") == "b\tt\nb1\tAlgebra\n"
  })
}

test "a file whose lines end in CR alone isn't taken for one comment" with scenarios {
  with_catalog(() => {
    expect run_command("db load -", input: "# A gift\rb3\ttitle\tMusic\r")
      == refusal(2, "-, line 1: a CR isn't followed by an LF")
  })
}

table Ending | characters: Str {
  lf         | "\n"
  crlf       | "\r\n"
  cr         | "\r"
}

type Content = fact | comment | blank

// Any line may have been the first of a file, before the files were joined.
data SavedLine { has_mark: Bool, content: Content, ending: Ending }

test "however lines were saved, just their facts are loaded" (saved: [SavedLine; 3])
    with scenarios {
  var input = "", expected = ""
  for at, line in saved {
    text = match line.content {
      :fact => "c{at}\ttitle\tMusic"
      :comment => "# A gift"
      :blank => ""
    }

    input.add("{if line.has_mark { "\u{feff}" } else { "" }}{text}{line.ending.characters}")
    if line.content is :fact { expected.add("{text}\n") }
  }

  with_catalog(() => {
    before = output_of("db dump")
    exit_code = run_command("db load -", input: input).exit_code
    is_refused = exit_code == 2 and saved.any(line => line.ending is :cr)
    expect is_refused or exit_code == 0
    expect output_of("db dump") == before + if is_refused { "" } else { expected }
  })
}

test "a book numbered #17 isn't skipped as a comment" with scenarios {
  with_catalog(() => {
    scenarios.write_file(
      "numbered.tsv",
      "# b3\ttopic\tалгебр\nb2\ttopic\tалгебр\n#17\ttopic\tалгебр\n",
    )
    advice = each("numbered.tsv, line 3: ", "`\\#` for a fact", "`# ` for a comment")
    expect_refused("db {each("load", "unload")} numbered.tsv", advice)
  })
}

test "a dump that's named .csv is refused, and so is a table that splits two ways" with scenarios {
  with_catalog(() => {
    scenarios.write_file("gift.csv", each(backup, splits_two_ways))
    expect_refused("db {each("load", "unload")} gift.csv", each("gift.csv", "--format"))
  })
}

test "--format settles how such files are read" with scenarios {
  with_catalog(() => {
    scenarios.write_file("backup.csv", backup)
    expect output_of("db load --format facts backup.csv") == "added 4 facts\n"
    expect output_of("db load --format semicolons -", splits_two_ways) == "added 1 fact\n"
    expect output_of("db dump").lines().has("29\ttitle, full, long\ta, b, c")
  })
}

test "--format applies to all of a command's files, whatever they're called" with scenarios {
  (format, contents) = each(
    ("facts", "ITEM\ta,b;c|d\tMusic\n"),
    ("commas", "id,\"a,b;c|d\"\nITEM,Music\n"),
    ("semicolons", "i,d;\"a,b;c|d\"\nITEM;Music\n"),
    ("tabs", "id\ta,b;c|d\nITEM\tMusic\n"),
    ("bars", "i;d|\"a,b;c|d\"\nITEM|Music\n"),
  )

  with_catalog(() => {
    before = output_of("db dump")
    scenarios.write_file("gift.csv", contents.replace("ITEM", "c1"))
    scenarios.write_file("gift.txt", contents.replace("ITEM", "c2"))
    (arguments, typed) = ("gift.csv --format {format} gift.txt -", contents.replace("ITEM", "c3"))
    expect output_of("db load {arguments}", typed) == "added 3 facts\n"
    expect output_of("db dump") == before + [1, 2, 3].map(n => "c{n}\ta,b;c|d\tMusic\n").join("")
    expect output_of("db unload {arguments}", typed) == "removed 3 facts\n"
    expect output_of("db dump") == before
    expect_refused("db load --format csv gift.csv", "semicolons")
  })
}

// Characters that mean something in one format or another.
table Mark   | text: Str {
  nothing    | ""
  comma      | ","
  semicolon  | ";"
  tab        | "\t"
  bar        | "|"
  quote      | "\""
  line_break | "\r\n"
  hash       | "#"
  backslash  | `\`
  byte_order | "\u{feff}"
}

data AwkwardTerm { first: Mark, middle: Mark }

fn AwkwardTerm.written(self) -> Text { "{@first.text}я{@middle.text}1".trim() }

test "a table is read as it was written, or is refused" (
  header: [AwkwardTerm; 2],
  row: [AwkwardTerm; 2],
) with scenarios {
  var writer = csv.Writer.for_programs(each(',', ';', '\t', '|'))
  for cells in [header, row] { writer.write_row(cells.map(cell => cell.written())) }
  saved = writer.take_text()
  expected = lines.line_of(Fact {
    subject: row[0].written(),
    property: header[1].written(),
    value: row[1].written(),
  })

  with_empty_catalog(() => {
    scenarios.write_file("gift.csv", saved)
    loaded = (run_command("db load gift.csv").exit_code, output_of("db dump"))
    expect loaded == (0, expected) or loaded == (2, "")
  })
}

test "a dump gives back its facts or is refused, whatever it's called" (
  dumped: [[AwkwardTerm; 3]; 2],
) with scenarios {
  with_empty_catalog(() => {
    for terms in dumped {
      _ = output_of("db add {terms.map(term => "'{term.written()}'").join(" ")}")
    }

    saved = output_of("db dump")
    for at, name in ["backup.csv", "BACKUP.CSV", "backup.tsv", "backup"] {
      scenarios.write_file(name, saved)
      _ = output_of("new{at} init")
      exit_code = run_command("new{at} load {name}").exit_code
      expect (exit_code, output_of("new{at} dump")) == if at < 2 { (2, "") } else { (0, saved) }

      _ = output_of("new{at} load --format facts {name}")
      expect output_of("new{at} dump") == saved
    }
  })
}

test "a dump with donors gives back the same gifts, and isn't read as anything else" (
  dumped: [[AwkwardTerm; 3]; 2],
  donors: [AwkwardTerm; 2],
) with scenarios {
  with_catalog(() => {
    for at, terms in dumped {
      [subject, property, value] =
        terms.map(term => term.written()) else panic("a fact has three terms")
      for donor in donors[at..] {
        gift = Gift { fact: Fact { subject, property, value }, donor: donor.written() }
        _ = output_of("db load --format donors -", lines.line_of_gift(gift))
      }
    }

    saved = output_of("db dump --donors --index {each(Order.all).name}")
    _ = output_of("new init")
    for name in ["backup.csv", "backup.tsv"] {
      scenarios.write_file(name, saved)
      expect run_command("new load {name}").exit_code == 2
    }

    _ = output_of("new load --format donors backup.csv")
    for command in ["dump --donors", "dump", "donors"] {
      expect output_of("new {command}") == output_of("db {command}")
    }
  })
}

// Who gives each fact, and how a donor's items are renamed.
import server/scenarios
import /src/main { expect_refused, output_of, with_catalog, with_empty_catalog, with_two_donors }

test "--format donors gives and takes back just the gifts that it lists" with scenarios {
  with_catalog(() => {
    (b1, b2, b3) = ("b1\ttopic\talgebra", "b2\ttitle\tGeometry", "b3\tauthor\tZaya")
    listed = "{b3}\tnom\n{b1}\tnom\n{b3}\tgerel\n"
    expect output_of("db load --format donors -", listed) == "added 1 fact\n"
    expect output_of("db dump") == "{b1}\n{b2}\n{b3}\n"
    lines_of = ["{b1}\tnom\n{b1}\tschool\n", "{b2}\tschool\n", "{b3}\tgerel\n{b3}\tnom\n"]
    expect output_of("db dump --donors") == lines_of.join("")
    expect output_of("db dump --donors --index pos") == lines_of.reversed().join("")
    expect output_of("db donors") == "gerel\t1\t0\nnom\t2\t0\nschool\t2\t1\n"

    listed_again = "{b1}\tschool\n{b2}\tnom\n{b3}\tgerel\n{b3}\tnom\n"
    expect output_of("db unload --format donors -", listed_again) == "removed 1 fact\n"
    expect output_of("db dump --donors") == "{b1}\tnom\n{b2}\tschool\n"
  })
}

test "a fact that's removed loses all its donors, and one that's added is the school's"
    with scenarios {
  with_catalog(() => {
    _ = output_of("db load --format donors -", "b1\ttopic\talgebra\tnom\nb3\tgrade\t7\tnom\n")
    removal = each("db remove b1 topic algebra", "db unload -")
    expect output_of(removal, "b1\ttopic\talgebra\n") == "removed 1 fact\n"
    expect output_of("db add b1 topic algebra") == "added 1 fact\n"
    expect output_of("db add b3 grade 7") == "added 0 facts\n"
    expect output_of("db donors") == "nom\t1\t0\nschool\t3\t2\n"
  })
}

test "donors are listed by code point, with escaped names and plain digits" with scenarios {
  with_empty_catalog(() => {
    expect output_of("db donors") == ""
    names = ["😀", "ｚ", "я", `a\tb`, "a b", "Z"]
    listed =
      names.map(name => "b1\tgrade\t7\t{name}\n") + List.filled_by(1000, n => "{n}\tgrade\t7\ta\n")
    _ = output_of("db load --format donors -", listed.join(""))
    expect output_of("db donors")
      == "Z\t1\t0\na\t1000\t1000\na\\tb\t1\t0\na b\t1\t0\nя\t1\t0\nｚ\t1\t0\n😀\t1\t0\n"
  })
}

const gifts_of_gerel = "gerel/1\ttitle\tТэгшитгэл\tgerel\n"
  + "gerel/1\ttopic\tалгебр\tgerel\n"
  + "алгебр\tbroader\tматематик\tgerel\n"

test "two donors' books stay apart, through a new edition and a withdrawal" with scenarios {
  with_two_donors(() => {
    asked = `?b topic under математик, ?b title ?t, optional { ?b next ?n }`
    expect output_of("db query --tabs '{asked}'")
      == "b\tt\tn\ngerel/1\tТэгшитгэл\t\nnom/1\tАлгебр\tnom/2\nnom/2\tБутархай\t\n"
    expect output_of("db query 'nom/1 title ?t'") == "t\nАлгебр\n"
    expect output_of("db donors") == "gerel\t3\t2\nnom\t7\t6\n"
    expect output_of("db load --donor nom --replace nom-new.csv")
      == "added 1 fact\nremoved 5 facts\n"
    expect output_of("db withdraw nom") == "removed 2 facts\n"
    expect output_of("db dump --donors") == gifts_of_gerel
    expect output_of("db withdraw {each("nom", "nobody", "school")}") == "removed 0 facts\n"
    expect output_of("db check") == "all three indexes hold the same 3 facts\n"
  })
}

test "unload --donor renames as load does, and takes back only that donor's gifts" with scenarios {
  with_two_donors(() => {
    expect output_of("db unload --donor other nom.csv gerel.tsv") == "removed 0 facts\n"
    expect output_of("db unload --donor nom --shared-names nom.csv") == "removed 0 facts\n"
    expect output_of("db unload --donor ' nom' nom.csv nom-topics.tsv") == "removed 5 facts\n"
    expect output_of("db unload --donor nom --link next nom.csv") == "removed 1 fact\n"
    expect output_of("db dump --donors") == gifts_of_gerel
  })
}

test "the options decide what's renamed, on the way in and on the way out" with scenarios {
  (options, expected) = each(
    ("--donor nom", "a broader b, nom/1 next 2, nom/1 see 3, nom/c in d"),
    ("--donor school", "a broader b, school/1 next 2, school/1 see 3, school/c in d"),
    (
      "--donor nom --link next --link ' see'",
      "a broader b, nom/1 next nom/2, nom/1 see nom/3, nom/c in d",
    ),
    ("--donor nom --broader in --broader see", "1 see 3, c in d, nom/1 next 2, nom/a broader b"),
    ("--donor nom --shared-names --link next", "1 next 2, 1 see 3, a broader b, c in d"),
  )

  with_empty_catalog(() => {
    typed = "1\tnext\t2\n1\tsee\t3\na\tbroader\tb\nc\tin\td\n"
    expect output_of("db load {options} -", typed) == "added 4 facts\n"
    expect output_of("db dump").replace("\t", " ").lines().join(", ") == expected
    expect output_of("db load {options} --replace -", typed) == "added 0 facts\nremoved 0 facts\n"
    expect output_of("db unload {options} -", typed) == "removed 4 facts\n"
  })
}

test "options that don't fit are refused, by load and by unload" with scenarios {
  (options, advice) = each(
    ("--donor {each("''", "' '", "a/b")}", "a donor's name can't"),
    ("--donor nom --donor gerel", "--donor was given twice"),
    ("--donor nom --link ' ' {each("", "--shared-names")}", "--link can't be blank"),
    ("--donor nom --broader ''", "--broader can't be blank"),
    (
      "{each("--broader in", "--link next", "--shared-names")} {each("", "--format donors")}",
      "need --donor",
    ),
    ("--replace {each("", "--format donors")}", "--replace"),
    ("--donor nom --format donors", "--format donors"),
    ("--format donors", "gerel.tsv, line 1: "),
  )

  with_two_donors(() => expect_refused("db {each("load", "unload")} {options} gerel.tsv", advice))
}

test "an option can only be given twice if no donor is named" with scenarios {
  (verb, printed) = each(("load", "added 2 facts\n"), ("unload", "removed 1 fact\n"))
  with_two_donors(() => {
    command = "db {verb} --format donors --format facts gerel.tsv"
    expect_refused("{command} --donor nom", "--format was given twice")
    expect output_of(command) == printed
  })
}

test "a bad donor's name, or a new edition with no facts, is refused" with scenarios {
  with_two_donors(() => {
    expect_refused("db withdraw {each("''", "nom/1")}", "a donor's name can't")
    scenarios.write_file("gifts", "a\tb\tc\tnom\na\tb\tc\tnom/1\n")
    expect_refused("db load --format donors gifts", "gifts, line 2: a donor's name can't")
    expect_refused("db unload --donor nom --replace nom.csv", "--replace")

    scenarios.write_file("empty.csv", "id,title\n1,\n")
    scenarios.write_file("empty.tsv", "# Nothing\n")
    expect_refused("db load --donor nom --replace empty.csv empty.tsv", "no facts")
    expect output_of("db load --donor nom --replace empty.csv nom-new.csv")
      == "added 1 fact\nremoved 5 facts\n"
  })
}

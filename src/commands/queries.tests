// What a query prints and explains, and which queries are refused.
import server/scenarios { run_command }
import /src/main {
  backup, expect_refused, output_of, refusal, splits_two_ways, with_catalog, with_empty_catalog,
}

test "a query prints a table" with scenarios {
  with_catalog(() => {
    _ = output_of("db load -", "algebra\tbroader\tmath\nb2\ttopic\tshapes\nshapes\tin\tmath\n")
    command = `db query '?item topic under math, optional { ?item title ?title }'`
    expect output_of(command) == "item  title\nb1\n"
    expect output_of("{command} --broader in") == "item  title\nb2    Geometry\n"
    expect output_of("{command} --broader in --broader broader --tabs")
      == "item\ttitle\nb1\t\nb2\tGeometry\n"
    expect run_command("db query '?ном нэр'")
      == refusal(2, "query, line 1, column 9: expected a term")
  })
}

const books_and_lessons = """
  id,type,topic,grade
  i1,book,алгебр,5
  i2,book,алгебр,7
  i3,lesson,алгебр,4
  i4,lesson,алгебр,8
  i5,book,геометр,7
  i6,lesson,геометр,9
  i7,book,бутархай,7
  i8,book,ургамал,7
  i9,lesson,ургамал,

  """

test "select finds the topics that have both a book and a lesson" with scenarios {
  with_catalog(() => {
    _ = output_of("db load --format commas -", books_and_lessons)
    both = "select ?t where ?b type book, ?b topic ?t, ?l type lesson, ?l topic ?t"
    expect output_of("db query --tabs '{both}'") == "t\nалгебр\nгеометр\nургамал\n"
    graded = "{both}, ?b grade ?g, optional \{ ?l grade ?h }"
    expect output_of("db query --tabs --range g=7..7 --range h=8..8 '{graded}'")
      == "t\nалгебр\nургамал\n"
  })
}

test "a pasted query may have no-break spaces between its words" with scenarios {
  with_catalog(() => {
    _ = output_of("db load -", backup)
    _ = output_of("db load --format semicolons -", splits_two_ways)
    pasted = "?b topic under\u{a0}математик, optional \{ ?b \"title, full, long\" \u{a0}?t }"
    expect output_of("db query --tabs '{pasted}'") == "b\tt\n29\ta, b, c\nb1\t\n"
  })
}

test "a term in curly quotes is refused" with scenarios {
  pasted = each("?b topic “алгебр”", "?b topic under «математик»")
  with_catalog(() => expect_refused("db query '{pasted}'", `"straight" double quotes`))
}

test "a query is refused if a variable is optional and then required" with scenarios {
  with_empty_catalog(() => {
    books = "id,title,author,born\nb1,A,Bat,\nb2,B,Dorj,\nBat,,,1950\nDorj,,,1960\n"
    _ = output_of("db load --format commas -", books)
    for text in [
      `b1 title ?t, optional { b1 author ?a }, ?a born ?y`,
      `Bat born ?y, optional { ?b author Bat }, ?b title ?t`,
      `optional { ?b author ?a }, ?b title ?t`,
    ] {
      advice = "optional and then required; move that pattern into the group, or before it"
      expect_refused("db query '{text}'", advice)
    }

    expect output_of(`db query --tabs '?b author ?a, optional { ?a born ?y }, ?b title ?t'`)
      == "b\ta\ty\tt\nb1\tBat\t1950\tA\nb2\tDorj\t1960\tB\n"
  })
}

test "an explanation shows the expansions, the indexes and the rows that were kept" with scenarios {
  with_catalog(() => {
    links = "algebra\tbroader\tmath\nshapes\tbroader\tmath\nmath\tbroader\tshapes\n"
    _ = output_of("db load -", links + "b2\ttopic\tshapes\nb2\ttopic\talgebra\n")
    expect output_of(`db query --explain '?b topic under math, optional { ?b title ?t }'`) == """
      b   t
      b1
      b2  Geometry

      2 matches

      under math stands for 3 topics
        math includes algebra, shapes
        shapes includes math

      step                     index  looks up           lookups  facts read  expected rows  rows
      1. ?b topic under math   pos    property           1        3           3.0            2
      2. optional ?b title ?t  spo    subject, property  2        1           2.0            1

      1 row kept without a match for the optional group at step 2

      """
  })
}

test "an explanation names a narrower topic once, however many facts link it" with scenarios {
  with_catalog(() => {
    _ = output_of("db load -", "algebra\tbroader\tmath\nshapes\tbroader\tmath\nalgebra\tin\tmath\n")
    options = "--explain --broader broader --broader {each("in", "broader")}"
    explained = output_of("db query {options} '?b topic under math'")
    expect explained.lines().filter(line => line.contains("includes"))
      == ["  math includes algebra, shapes"]
  })
}

test "an explanation tells of a step that turned to another way of searching" with scenarios {
  with_catalog(() => {
    _ = output_of("db load -", List.filled_by(20, n => "gift\tholds\tb{n}\n").join(""))
    explained = output_of(`db query --explain '?c holds ?b, optional { ?c donor ?d }'`)
    expect explained.lines().last()
      == "step 2 met many facts that didn't fit, so for 20 rows it looked up subject, property in spo"
  })
}

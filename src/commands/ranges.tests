// Queries with --range.
import server/scenarios
import /src/main { expect_refused, output_of, with_empty_catalog }

const graded_books = """
  id,title,grade,year,topic
  b1,Алгебр,7,2019,алгебр
  b1,Алгебр,8,2019,алгебр
  b2,Бутархай,5,2008,бутархай
  b3,Функц,10,2021,алгебр
  b4,Тэгшитгэл,07,2015,алгебр
  b5,Бодлого,7а,2020,алгебр
  b6,Ургамал,6,2020,биологи
  b7,Тоо,4,2016,бутархай
  b8,Логарифм,11,2018,алгебр

  """

fn with_graded_books(scene: fn()) {
  with_empty_catalog(() => {
    scenarios.write_file("books.csv", graded_books)
    scenarios.write_file("topics.tsv", "алгебр\tbroader\tматематик\nбутархай\tbroader\tматематик\n")
    expect output_of("db load books.csv topics.tsv") == "added 35 facts\n"
    scene()
  })
}

test "a range finds whole numbers, and prints them as they're stored" with scenarios {
  with_graded_books(() => {
    expect output_of("db query --tabs --range g=5..10 '?b title ?t, ?b grade ?g'") == """
      b\tt\tg
      b1\tАлгебр\t7
      b1\tАлгебр\t8
      b2\tБутархай\t5
      b3\tФункц\t10
      b4\tТэгшитгэл\t07
      b6\tУргамал\t6

      """
    expect output_of("db query --tabs --range g=7..7 '?b grade ?g'") == "b\tg\nb1\t7\nb4\t07\n"
    expect output_of("db query --range g=5..10 'select ?g where ?b grade ?g'")
      == "g\n07\n10\n5\n6\n7\n8\n"
    expect output_of("db query --tabs --range g=7..7 '?b grade ?g, ?b grade 7'") == "b\tg\nb1\t7\n"
  })
}

test "each range applies, even to a variable that isn't shown" with scenarios {
  with_graded_books(() => {
    asked = "select ?b ?t where ?b topic under математик, ?b title ?t, ?b grade ?g, ?b year ?y"
    expect output_of("db query --tabs --range g=5..10 --range y=2010..2020 '{asked}'")
      == "b\tt\nb1\tАлгебр\nb4\tТэгшитгэл\n"

    // b1 is for grades 7 and 8, and one of those has to be in all the ranges.
    books = "db query 'select ?b where ?b grade ?g'"
    expect output_of("{books} --range g=4..10 --range g=8..11") == "b\nb1\nb3\n"
    expect output_of("{books} --range g=7..7 --range g=8..8") == "b\n"
  })
}

test "a range keeps a book with no optional value, and never blanks another's" with scenarios {
  with_graded_books(() => {
    _ = output_of("db add b9 title Толь")
    group = `?b title ?t, optional { ?b grade ?g }`
    expect output_of("db query --tabs --range g=8..10 'select ?b ?g where {group}'")
      == "b\tg\nb1\t8\nb3\t10\nb9\t\n"
    expect output_of("db query --range g=8..10 'select ?b where {group}'") == "b\nb1\nb3\nb9\n"
  })
}

test "a range changes just the number of matches in an explanation" with scenarios {
  with_graded_books(() => {
    command = `db query --explain '?b topic under математик, optional { ?b grade ?g }'`
    (_, described) = output_of(command).cut_text("\n8 matches\n")
    expect described is some(rest)
      and output_of("{command} --range g=7..7") == "b   g\nb1  7\nb4  07\n\n2 matches\n{rest}"
  })
}

test "a bad range is refused, even beside a good one" with scenarios {
  bad = each("g=10..5", "grade=5..10", "g=5..", "'?g=5..10'", "''", "")
  with_graded_books(() => {
    expect_refused("db query '?b grade ?g' {each("", "--range g=1..9")} --range {bad}", "--range")
  })
}

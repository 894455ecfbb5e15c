// One catalog's everyday use, from the first load to a dump.
import server/scenarios
import /src/main { expect_refused, output_of, with_empty_catalog }

const books = """
  id,title,author,topic,topic
  b1,Алгебр ба геометр,Бат,алгебр,геометр
  b2,Бутархай,,бутархай,
  b3,Ургамал,Оюун,биологи,

  """

const more = """
  l1\tнэр\tГурвалжин
  l1\tсэдэв\tгеометр
  l1\tauthor\tДорж
  Бат\tborn\t1950
  алгебр\tbroader\tматематик
  геометр\tbroader\tматематик
  бутархай\tbroader\tалгебр
  математик\tbroader\tбутархай

  """

fn with_books_and_more(scene: fn()) {
  with_empty_catalog(() => {
    scenarios.write_file("books.csv", books)
    scenarios.write_file("more.tsv", more)
    expect output_of("db load books.csv more.tsv") == "added 17 facts\n"
    scene()
  })
}

test "one query spans two catalogs' words, a loop of topics and nested groups" with scenarios {
  with_books_and_more(() => {
    required = "?i title|нэр ?t, ?i topic|сэдэв under математик"
    groups = `optional { ?i author ?a, optional { ?a born ?y } }`
    expect output_of("db query --explain '{required}, {groups}'") == """
      i   t                  a     y
      b1  Алгебр ба геометр  Бат   1950
      b2  Бутархай
      l1  Гурвалжин          Дорж

      3 matches

      under математик stands for 4 topics
        математик includes алгебр, геометр
        алгебр includes бутархай
        бутархай includes математик

      step                               index  looks up           lookups  facts read  expected rows  rows
      1. ?i title|нэр ?t                 pos    property           2        4           4.0            4
      2. ?i topic|сэдэв under математик  spo    subject            4        12          4.0            3
      3. optional ?i author ?a           spo    subject, property  3        2           3.2            2
      4.   optional ?a born ?y           spo    subject, property  2        1           3.2            1

      1 row kept without a match for the optional group at step 3
      1 row kept without a match for the optional group at step 4

      """
  })
}

test "the shapes and the dump follow an unload, and not a load that's refused" with scenarios {
  with_books_and_more(() => {
    b3 = "b3\ttitle\tУргамал\nb3\tauthor\tОюун\nb3\ttopic\tбиологи\n"
    scenarios.write_file("out.tsv", b3 + "b1\ttopic\tгеометр\nb9\ttitle\tТоль\n")
    expect output_of("db unload out.tsv") == "removed 4 facts\n"
    expect_refused("db load --donor nom books.csv --donor gerel more.tsv", "twice")
    expect output_of("db shapes") == """
      4\tbroader
      1\tauthor\ttitle\ttopic
      1\tauthor\tнэр\tсэдэв
      1\tborn
      1\ttitle\ttopic

      """
    expect output_of("db dump --index osp") == """
      Бат\tborn\t1950
      b1\ttitle\tАлгебр ба геометр
      b1\tauthor\tБат
      b2\ttitle\tБутархай
      l1\tнэр\tГурвалжин
      l1\tauthor\tДорж
      b1\ttopic\tалгебр
      бутархай\tbroader\tалгебр
      b2\ttopic\tбутархай
      математик\tbroader\tбутархай
      l1\tсэдэв\tгеометр
      алгебр\tbroader\tматематик
      геометр\tbroader\tматематик

      """
  })
}

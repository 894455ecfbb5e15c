// What the command `check` verifies.
import ./census { Census }
import ./facts { Fact, Order }
import ./heads { Head }
import ./indexes { each_outline }
import ./pages { Damaged, Pages }

// Reads the whole catalog, and fails unless the indexes, the ledger and the census all agree.
pub fn check(head: Head, edit pages: Pages) {
  for index in head.indexes { index.verify(pages) }
  head.ledger.check(edit pages, head.index(:spo))
  check_same_facts(head, edit pages)
  check_census(head, edit pages)
}

fn check_same_facts(head: Head, edit pages: Pages) {
  var all = List<Fact>()
  head.scan(edit pages, :spo, [], fact => all.push(fact))
  for order in [Order.pos, Order.osp] {
    expected = order.sorted_keys(all)
    differs = Damaged { what: "the {order.name} and spo indexes hold different facts" }
    if head.index(order).size() != expected.size { fail differs }

    var at = 0
    head.index(order).scan(edit pages, [], key => {
      if key != expected[at] { fail differs }
      at += 1
    })
  }
}

fn check_census(head: Head, edit pages: Pages) {
  var recount = Census {}
  each_outline(head.index(:spo), edit pages, [], outline => recount.add_subject(outline))
  if recount != head.census {
    fail Damaged { what: "the counts of shapes don't match the facts" }
  }
}

test "a key reads back as its fact" (fact: Fact, order: Order) {
  expect order.fact(order.key(fact)) == fact
}

test "each order leads with a different part" {
  fact = Fact { subject: "s", property: "p", value: "o" }
  expect Order.spo.key(fact) == ['s', 0, 'p', 0, 'o', 0]
  expect Order.pos.key(fact) == ['p', 0, 'o', 0, 's', 0]
  expect Order.osp.key(fact) == ['o', 0, 's', 0, 'p', 0]
}

test "bytes that aren't three terms aren't a fact" {
  expect Order.spo.fact(['s', 0, 'p', 0]) is none
  expect Order.spo.fact(['s', 0, 0, 'o', 0]) is none
  expect Order.spo.fact(['s', 0, 'p', 0, 255, 0]) is none
  expect Order.spo.fact(['s', 0, 'p', 0, 'o', 0, 'x']) is none
}

test "a term is trimmed and composed, and is never blank" {
  expect term(" дэлхии\u{306} ") == "дэлхий"
  expect term(" \t") is none
  expect term("a\u{0}b") is none
}

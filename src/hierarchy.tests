// Each link is a narrower topic and then a broader one.
fn expanded(links: [(Term, Term)], topic: Term) -> Text {
  var hierarchy = Hierarchy()
  for (narrow, broad) in links { hierarchy.link(narrow, broad) }
  hierarchy.expand([topic]).map(reached => reached.topic[..]).join(" ")
}

test "a topic with two broader ones is reached once" {
  diamond: List<(Term, Term)> = [("b", "a"), ("c", "a"), ("d", "b"), ("d", "c")]
  expect expanded(diamond, "a") == "a b c d"
  expect expanded(diamond, "c") == "c d"
  expect expanded(diamond, "unknown") == "unknown"
}

test "loops end" {
  expect expanded([("a", "a")], "a") == "a"
  expect expanded([("b", "a"), ("c", "b"), ("a", "c")], "b") == "b c a"
}

test "a long loop needs no deep stack" {
  size = 100_000
  ring: List<List<Size>> = List.filled_by(size, topic => [Size((topic + 1) % size)])
  expect reachable(ring, [5]).size == size
}

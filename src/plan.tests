import system { FakeDisk }
import ./facts { Fact }
import ./fixtures { given_facts }

with Fs, Disk, FileInfo, FileControl = FakeDisk.new()

// 16 books have an ISBN and two authors, and 48 lessons have a duration. All have a title, and one
// of 32 topics under science.
fn plan_for(text: Str) -> Plan {
  var batch = List<Fact>()
  for n in 0..64 {
    (subject, topic) = ("item{n}", "topic{n % 32}")
    batch.push(Fact { subject: topic, property: "broader", value: "science" })
    batch.push(Fact { subject, property: "topic", value: topic })
    properties = if n < 16 { "title isbn author author" } else { "title duration" }
    for at, property in properties.words().list() {
      batch.push(Fact { subject, property, value: "{n}.{at}" })
    }
  }

  given_facts(batch)
  var catalog = store.open("db")
  (expanded, _) = goals.expand(edit catalog, query.parse(text).group, ["broader"])
  choose(edit catalog, expanded)
}

fn Plan.summary(self) -> Text {
  @steps.map(step => "{step.goal.text} ({step.access.order.name[..step.access.depth]})").join(", ")
}

test "the rarest pattern goes first, and each uses an index that leads with what's known" {
  expect plan_for("?b title ?t, ?b isbn ?i").summary() == "?b isbn ?i (p), ?b title ?t (sp)"
  expect plan_for("?b title ?t, ?b ?p 3.1").summary() == "?b ?p 3.1 (o), ?b title ?t (sp)"
  expect plan_for("item3 ?p 3.1").summary() == "item3 ?p 3.1 (o)"
  expect plan_for("?s ?p ?o").summary() == "?s ?p ?o ()"
}

test "a property that never occurs with the first one is tried next, to end the query early" {
  chosen = plan_for("?b author ?a, ?b title ?t, ?b duration ?d, ?b isbn ?i")
  expect chosen.summary().starts_with("?b isbn ?i (p), ?b duration ?d (sp)")
  expect chosen.steps[1].yield.rows == 0.0
}

test "a broad topic is looked up when it leads, and is only tested once the item is known" {
  expect plan_for("?b title ?t, ?b topic under topic3").summary()
    == "?b topic under topic3 (po), ?b title ?t (sp)"
  expect plan_for("?b topic under science, ?b isbn 3.1").summary()
    == "?b isbn 3.1 (po), ?b topic under science (sp)"
}

test "an optional group starts with a pattern that one lookup shows to have no match" {
  chosen = plan_for(`?b title ?t, optional { ?b topic ?k, ?k unheard-of ?x }`)
  expect chosen.optionals[0].steps[0].goal.text == "?k unheard-of ?x"
}

test "the optional group that adds the most rows goes last" {
  chosen = plan_for(`?b title ?t, optional { ?b author ?a }, optional { ?b duration ?d }`)
  expect chosen.optionals.map(optional => optional.summary())
    == ["?b duration ?d (sp)", "?b author ?a (sp)"]
  expect chosen.optionals.map(optional => optional.rows_as_optional()) == [1.0, 1.25]
}

test "a pattern that only tests a row isn't expected to multiply it" {
  chosen = plan_for("?b isbn 3.1, ?b author|title|topic under science|3.0|3.2|3.3")
  expect chosen.steps[1].yield.rows == 1.0
}

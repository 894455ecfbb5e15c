// Tells a teacher how an answer was found.
import ./access { Access }
import ./columns
import ./engine { Work }
import ./facts { Term }
import ./goals { Expansion }
import ./lines
import ./plan { Plan, Step }
import ./answers { Answer }

const headings: List<Text> = [
  "step", "index", "looks up", "lookups", "facts read", "expected rows", "rows",
]

pub fn explanation(answer: Answer) -> Text {
  // It lists each topic's links without following them, so a loop can't hang it.
  claim terminates

  var out = "{answer.rows.size.with_noun("match", "matches")}\n\n"
  for expansion in answer.expansions { out.add("{describe(expansion)}\n") }

  var cells: List<List<Text>> = [headings], notes = ""
  add_plan(edit cells, edit notes, answer, answer.plan, rows_expected: 1.0, depth: 0)
  columns.each_line(cells, line => out.add("{line}\n"))
  if not notes.is_empty() { out.add("\n{notes}") }
  out
}

// Two properties may link the same topics, but each is named once.
fn listed(terms: [Term]) -> Text { Set.of(terms).map(term => lines.escaped(term)).join(", ") }

fn describe(expansion: Expansion) -> Text {
  count = expansion.reached.size.with_noun("topic", "topics")
  var out = "under {listed(expansion.topics)} stands for {count}\n"
  for reached in expansion.reached {
    if reached.narrower.is_empty() { continue }
    out.add("  {lines.escaped(reached.topic)} includes {listed(reached.narrower)}\n")
  }

  out
}

// `depth` is how many optional groups the plan is inside. A step's number is its row in `cells`.
fn add_plan(
  edit cells: List<List<Text>>,
  edit notes: Text,
  answer: Answer,
  plan: Plan,
  rows_expected: F64,
  depth: Int,
) {
  if depth > 0 {
    kept = answer.work_of(plan.steps[0]).rows_kept_unmatched.with_noun("row", "rows")
    notes.add("{kept} kept without a match for the optional group at step {cells.size}\n")
  }

  var expected = rows_expected
  for at, step in plan.steps {
    expected *= step.yield.rows
    label = if depth == 0 { "" } else if at == 0 { "optional " } else { "     and " }
    title = "{cells.size}. {"  ".repeat(max(depth - 1, 0))}{label}{lines.escaped(step.goal.text)}"
    work = answer.work_of(step)
    for way, count in work.fallbacks {
      rows = count.with_noun("row", "rows")
      notes.add("step {cells.size} met many facts that didn't fit, so for {rows} it looked up ")
      notes.add("{looked_up(way)} in {way.order.name}\n")
    }

    cells.push(step_cells(title, step, work, expected))
  }

  for optional in plan.optionals {
    add_plan(edit cells, edit notes, answer, optional, expected, depth + 1)
  }
}

fn looked_up(way: Access) -> Text {
  if way.depth == 0 { "every fact" } else { way.parts().map(part => part.name).join(", ") }
}

fn step_cells(title: Str, step: Step, work: Work, rows_expected: F64) -> List<Text> {
  [
    title,
    step.access.order.name,
    looked_up(step.access),
    "{work.lookups}",
    "{work.facts_read}",
    rows_expected.to_fixed(1),
    "{work.rows}",
  ]
}

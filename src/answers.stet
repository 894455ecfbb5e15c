// Answers a query: expands its topics, plans it and runs the plan.
import ./engine { Engine, Work }
import ./facts { Term }
import ./goals { Expansion }
import ./memo
import ./plan { Plan, Step }
import ./query { Query }
import ./rows { Row }
import ./store { Store }

pub data Answer {
  columns: List<Text>,
  rows: List<Row>,
  expansions: List<Expansion>,
  plan: Plan,
  work: Map<Size, Work>,
}

pub fn Answer.work_of(self, step: Step) -> Work { @work.get(step.goal.id) else Work {} }

// `broader` has the properties that lead from a topic to a broader one.
pub fn find(take catalog: Store, asked: Query, broader: [Term]) -> Answer {
  // The rows are the engine's, for the plan that was chosen for this query's goals.
  claim if succeeds {
    last goals.expand(_, group, links) returned (wanted, _)
      and group == asked.group
      and links == broader
      and last Engine.answer(_, answered, chosen) returned found
      and answered == asked
      and chosen.is_for(wanted)
      and result.rows == found
  }

  (expanded, expansions) = goals.expand(edit catalog, asked.group, broader)
  sharing = memo.sharing_for(asked)
  chosen = plan.choose(edit catalog, expanded, sharing)
  var runner = Engine(catalog, sharing)
  found = runner.answer(asked, chosen)
  Answer {
    columns: asked.selected.map(variable => copy asked.variables[variable]),
    rows: found,
    expansions,
    plan: chosen,
    work: runner.work,
  }
}

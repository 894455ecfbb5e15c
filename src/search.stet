// Answers a query: expands its topics, plans it and runs the plan.
import ./engine { Engine }
import ./facts { Term }
import ./goals
import ./plan
import ./query { Query }
import ./rows { Row }
import ./store { Store }

pub data Answer { columns: List<Text>, rows: List<Row> }

// `broader` has the properties that lead from a topic to a broader one.
pub fn run(take catalog: Store, asked: Query, broader: [Term]) -> Answer {
  (expanded, _) = goals.expand(edit catalog, asked.group, broader)
  chosen = plan.choose(edit catalog, expanded)
  var runner = Engine(catalog)
  found = runner.answer(asked, chosen)
  Answer { columns: asked.selected.map(variable => copy asked.variables[variable]), rows: found }
}

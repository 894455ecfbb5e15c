# Notes

## Open questions
- Two donated catalogs may use the same name, such as `17`, for different books. The spec doesn't
  say how to tell them apart. For now one name is one subject, so give each catalog's items names of
  their own before loading it.
- The spec doesn't say where a fact came from, so that isn't kept. Unloading a catalog removes its
  facts even if another catalog gave them too.
- Should `Алгебр` and `алгебр` be one topic? For now, case counts.

## Rules that must always hold
1. After any crash, all three indexes hold exactly the same facts.
2. A change is saved whole or not at all, and once I'm told that it's saved, it stays saved.
3. A missing optional field never removes a result.
4. An item that's reached through several narrower topics appears once.
5. A loop in the topic hierarchy never hangs a query.
6. I get every match and nothing else, whatever order and indexes the planner chooses.
7. A damaged file is reported, and never gives me a wrong answer.

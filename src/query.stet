// The query language.
//
//   query   = ["select" variable+ "where"] group
//   group   = item {"," item}
//   item    = slot slot slot | "optional" "{" group "}"
//   slot    = variable | ["under"] term {"|" term}
import scan { Scanner }
import ./facts { Term }
import ./ranges { Range }

// A position in Query.variables.
pub type Variable = Size

// `under` stands for its terms and all the topics that are narrower.
pub type Slot = variable(Variable) | one_of(List<Term>) | under(List<Term>)

// The slots are the subject, the property and the value. `text` is what the user wrote.
pub data Pattern { slots: [Slot; 3], text: Text }
pub data Group { patterns: List<Pattern> = [], optionals: List<Group> = [] }

pub data Query {
  variables: List<Text>,
  selected: List<Variable>,
  group: Group,
  ranges: List<Range> = [],  // These come from options, and not from the query's text.
}

const word_ends = ascii_set(" \t\r\n,\{}|\"")
const keywords: List<Text> = ["select", "where", "optional", "under"]
const curly_quotes: List<Text> = ["“", "”", "„", "«", "»", "‘", "’"]

type Parser { input: Scanner, variables: List<Text> = [] }

pub fn parse(text: Str) -> Query {
  plain = with_plain_spaces(text)
  var parser = Parser { input: scan.new(plain) }, selected = List<Variable>()
  if parser.eat_keyword("select") {
    selected.push(parser.variable())
    while not parser.eat_keyword("where") { selected.push(parser.variable()) }
  }

  group = parser.group(Set())
  parser.input.expect_end()
  parser.check_variables(group)
  if selected.is_empty() {
    selected = List.filled_by(parser.variables.size, at => Size(at))
  }

  Query { variables: parser.variables, selected, group }
}

// Puts a space for white space that the parser wouldn't know, such as a no-break space, unless it's
// in quotes. Each character keeps its line and column.
fn with_plain_spaces(text: Str) -> Text {
  var plain = "", is_quoted = false
  for char in text.chars {
    if char == '"' { is_quoted = not is_quoted }
    is_other_space = char.is_space() and char is not '\t' | '\r' | '\n'
    plain.push_char(if is_other_space and not is_quoted { ' ' } else { char })
  }

  plain
}

fn Parser.eat_keyword(edit self, keyword: Str) -> Bool {
  var ahead = @input
  _ = ahead.skip_to_token()
  if ahead.eat_until_one_of(word_ends) != keyword { return false }
  @input = ahead
  true
}

// `outer` has the variables that the groups around this one have required so far.
fn Parser.group(edit self, outer: Set<Variable>) -> Group {
  max_depth 100

  var group = Group {}, required = copy outer, required_before = List<Set<Variable>>()
  loop {
    if @eat_keyword("optional") {
      @input.expect_token("\{")
      group.optionals.push(@group(required))
      required_before.push(required)
      @input.expect_token("}")
    } else {
      pattern = @pattern()
      required.extend(pattern.variables())
      group.patterns.push(pattern)
    }

    if not @input.eat_token(",") { break }
  }

  if group.patterns.is_empty() { fail @input.error("expected a pattern that isn't optional") }
  for at, optional in group.optionals {
    @check_order(optional, required.difference(required_before[at]))
  }

  group
}

// Optional groups are matched last, so a later pattern can't use a value that one has found. It
// would match any value, such as another book's author.
fn Parser.check_order(self, optional: Group, required_later: Set<Variable>) {
  late = optional.all_variables().intersection(required_later).keys().last() else return
  advice = "move that pattern into the group, or before it"
  fail @input.error("?{@variables[late]} is optional and then required; {advice}")
}

fn Parser.pattern(edit self) -> Pattern {
  start = @input.offset()
  slots = [@slot(), @slot(), @slot()]
  Pattern { slots, text: @input.text_since(start).trim() }
}

fn Parser.slot(edit self) -> Slot {
  if @input.skip_to_token() == '?' { return :variable(@variable()) }

  is_under = @eat_keyword("under")
  var terms: List<Term> = [@term()]
  while @input.eat_token("|") { terms.push(@term()) }
  if is_under { :under(terms) } else { :one_of(terms) }
}

fn Parser.variable(edit self) -> Variable {
  if not @input.eat_token("?") { fail @input.error("expected variables, and then `where`") }
  name = facts.term(@input.eat_until_one_of(word_ends))
    else fail @input.error("expected a name after the ?")
  if @variables.find(name) is some(known) { return known }

  @variables.push(name)
  @variables.size - 1
}

fn Parser.term(edit self) -> Term {
  _ = @input.skip_to_token()
  start = @input.offset()
  is_quoted = @input.eat("\"")
  written: Text = if is_quoted { @rest_of_quoted() } else { @input.eat_until_one_of(word_ends) }
  if not is_quoted and (keywords.has(written) or written.starts_with("?")) {
    fail @input.error_at(start, "expected a term; if `{written}` is one, put it in quotes")
  }

  if not is_quoted and curly_quotes.any(quote => written.starts_with(quote)) {
    fail @input.error_at(start, `use "straight" double quotes around a term`)
  }

  facts.term(written) else fail @input.error_at(start, "expected a term")
}

fn Parser.rest_of_quoted(edit self) -> Text {
  var written = ""
  loop {
    written.add(@input.eat_until('"'))
    if not @input.eat("\"") { fail @input.error("a quote isn't closed") }
    if not @input.eat("\"") { return written }
    written.push('"')  // Two quotes stand for one, as in CSV.
  }
}

pub fn Query.hides_variables(self) -> Bool { Set.of(@selected).size < @variables.size }

pub fn Pattern.variables(self) -> List<Variable> {
  @slots.filter_map(slot => if slot is :variable(variable) { some(variable) } else { none })
}

pub fn Group.uses_under(self) -> Bool {
  claim terminates

  @patterns.any(pattern => pattern.slots.any(slot => slot is :under(_)))
    or @optionals.any(optional => optional.uses_under())
}

fn Group.all_variables(self) -> Set<Variable> {
  var found = Set.of(@patterns.flat_map(pattern => pattern.variables()))
  for optional in @optionals { found.add_all(optional.all_variables()) }
  found
}

// Finds a variable that two optional groups would both fill in. Without one, the groups give the
// same answer in any order.
fn Group.contested_variable(self, outer: Set<Variable>) -> Variable? {
  var bound = copy outer
  for pattern in @patterns { bound.extend(pattern.variables()) }

  var filled = Set<Variable>()
  for optional in @optionals {
    for variable in optional.all_variables() {
      if not bound.has(variable) and not filled.add(variable) { return variable }
    }

    if optional.contested_variable(bound) is some(variable) { return variable }
  }

  none
}

fn Parser.check_variables(self, group: Group) {
  if @variables.is_empty() { fail @input.error("a query needs a variable, such as ?item") }

  used = group.all_variables()
  for variable, name in @variables {
    if not used.has(variable) {
      fail @input.error("?{name} is selected, but is in no pattern")
    }
  }

  if group.contested_variable(Set()) is some(variable) {
    fail @input.error("?{@variables[variable]} is in two optional groups; put one inside the other")
  }
}

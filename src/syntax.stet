// Reads one line of a scenario file. README.md describes the format.
import layers {
  Action, Amount, Arithmetic, Comparison, Condition, Countdown, Effect, Filter, Rules, Value,
  WordChange,
}
import scan { Scanner }

pub type Statement =
  | declare(Declaration, names: List<Text>)
  | piece(name: Text, List<Setting>)
  | base(name: Text, List<Setting>)
  | effect(Effect)
  | remove_piece(Text)
  | remove_effect(Text)
  | end_event(Text)
  | show(pieces: List<Text>)

// `subject` is what a message calls the things that it declares.
pub table Declaration | subject: Str {
  layers              | "layers and attributes"
  numbers             | "layers and attributes"
  words               | "layers and attributes"
  events              | "events"
}

pub data Setting { attribute: Text, value: Value }

// The optional parts of an effect, in the order that they have to be written.
table Clause | keyword: Str {
  group      | "as"
  source     | "from"
  duration   | "for"
  condition  | "while"
}

// A symbol comes before any other that it starts with.
const comparisons: List<(Text, Comparison)> = [
  ("<=", :at_most),
  ("<", :below),
  (">=", :at_least),
  (">", :above),
  ("==", :equal),
  ("!=", :not_equal),
]

const arithmetic_symbols: List<(Text, Arithmetic)> = [
  ("=", :set),
  ("+=", :add),
  ("-=", :subtract),
  ("*=", :multiply),
  ("/=", :divide),
]

const word_symbols: List<(Text, WordChange)> = [("=", :set), ("+=", :add), ("-=", :remove)]

// Returns none for a blank line or a comment. The rules say which attributes hold numbers, and
// which hold words.
pub fn parse_line(line: Str, rules: Rules) -> Statement? fails scan.ParseError {
  var input = scan.new(line, scan.Comments { line: "#" })
  if find_line_break(line) is some(at) {
    fail input.error_at(at, "a line has to end with LF or CR LF")
  }

  if input.skip_to_token() is none { return none }
  statement = parse_statement(edit input, rules)
  input.expect_end()
  statement
}

// An editor may show what follows one of these as a line of its own, but here it would be read as
// more of the same comment or list of words. A CR at either end of the line hides nothing.
fn find_line_break(line: Str) -> Size? {
  start = line.size - line.trim_start().size
  for line_break in ["\r", "\u{85}", "\u{2028}", "\u{2029}"] {
    if line.trim().bytes.find_bytes(line_break) is some(at) { return start + at }
  }

  none
}

fn parse_statement(edit input: Scanner, rules: Rules) -> Statement {
  start = input.offset()
  match eat_name(edit input) {
    "layers" => :declare(:layers, parse_names(edit input, "a layer"))
    "numbers" => :declare(:numbers, parse_new_attributes(edit input))
    "words" => :declare(:words, parse_new_attributes(edit input))
    "events" => :declare(:events, parse_names(edit input, "an event"))
    "piece" => {
      name = parse_new_name(edit input, "a piece")
      :piece(name, if input.eat_token(":") { parse_settings(edit input, rules) } else { [] })
    }
    "base" => {
      name = parse_name(edit input, "a piece")
      input.expect_token(":")
      :base(name, parse_settings(edit input, rules))
    }
    "effect" => :effect(parse_effect(edit input, rules))
    "remove" => {
      if eat_keyword(edit input, "piece") {
        return :remove_piece(parse_name(edit input, "a piece"))
      }

      if not eat_keyword(edit input, "effect") { fail input.error("expected effect or piece") }
      :remove_effect(parse_name(edit input, "an effect"))
    }
    "end" => :end_event(parse_name(edit input, "an event"))
    "show" => {
      if input.skip_to_token() is none { return :show([]) }
      :show(parse_names(edit input, "a piece"))
    }
    else => fail input.error_at(
      start,
      "expected layers, numbers, words, events, piece, base, effect, remove, end or show",
    )
  }
}

fn parse_names(edit input: Scanner, what: Str) -> List<Text> {
  comma_list(edit input, rest => parse_name(edit rest, what))
}

fn parse_new_attributes(edit input: Scanner) -> List<Text> {
  comma_list(edit input, rest => parse_new_name(edit rest, "an attribute"))
}

fn parse_settings(edit input: Scanner, rules: Rules) -> List<Setting> {
  comma_list(edit input, rest => {
    attribute = parse_attribute(edit rest, rules)
    rest.expect_token("=")
    if rules.words.has(attribute) {
      return Setting { attribute, value: :words(parse_words(edit rest, parse_word)) }
    }

    Setting { attribute, value: :number(parse_number(edit rest)) }
  })
}

fn parse_effect(edit input: Scanner, rules: Rules) -> Effect {
  name = parse_name(edit input, "an effect")
  if not eat_keyword(edit input, "in") { fail input.error("expected in, and then a layer") }
  layer = parse_name(edit input, "a layer")
  var effect = Effect { name, layer, targets: :every_piece, actions: [] }
  for clause in Clause.all {
    if not eat_keyword(edit input, clause.keyword) { continue }
    match clause {
      :group => effect.group = parse_name(edit input, "a group")
      :source => effect.source = parse_name(edit input, "a piece")
      :duration => effect.duration = parse_duration(edit input)
      :condition => effect.condition = parse_condition(edit input)
    }
  }

  if not eat_keyword(edit input, "on") { fail input.error("expected on, and then the targets") }
  effect.targets = parse_filter(edit input)
  input.expect_token(":")
  effect.actions = comma_list(edit input, rest => parse_action(edit rest, rules))
  effect
}

fn parse_duration(edit input: Scanner) -> Countdown {
  count = parse_number(edit input)
  Countdown { count, event: parse_name(edit input, "an event") }
}

fn parse_condition(edit input: Scanner) -> Condition {
  filter = eat_count(edit input) else return Condition { filter: parse_filter(edit input) }
  comparison =
    eat_symbol(edit input, comparisons) else fail input.error("expected <, <=, ==, !=, >= or >")
  Condition { filter, comparison, count: parse_number(edit input) }
}

// Reads `count(TARGETS)`, if that's next. With no bracket, `count` is a name like any other.
fn eat_count(edit input: Scanner) -> Filter? {
  var ahead = input
  if not eat_keyword(edit ahead, "count") or not ahead.eat_token("(") { return none }
  input = ahead
  filter = parse_filter(edit input)
  input.expect_token(")")
  filter
}

// `and` binds more tightly than `or`.
fn parse_filter(edit input: Scanner) -> Filter {
  var choices: List<Filter> = [parse_conjunction(edit input)]
  while eat_keyword(edit input, "or") { choices.push(parse_conjunction(edit input)) }
  if choices is [only] { only } else { :any_of(choices) }
}

fn parse_conjunction(edit input: Scanner) -> Filter {
  var tests = List<Filter>()
  while tests.is_empty() or eat_keyword(edit input, "and") {
    is_negated = eat_keyword(edit input, "not")
    filter = parse_test(edit input)
    tests.push(if is_negated { :unless(filter) } else { filter })
  }

  if tests is [only] { only } else { :all_of(tests) }
}

fn parse_test(edit input: Scanner) -> Filter {
  if eat_keyword(edit input, "all") { return :every_piece }
  name = parse_name(edit input, "a piece or an attribute")
  if eat_keyword(edit input, "has") { return :has(name, parse_word(edit input)) }
  comparison = eat_symbol(edit input, comparisons) else return :named(name)
  :compare(name, comparison, parse_number(edit input))
}

fn parse_action(edit input: Scanner, rules: Rules) -> Action {
  attribute = parse_attribute(edit input, rules)
  if rules.words.has(attribute) {
    change = eat_symbol(edit input, word_symbols) else fail input.error("expected =, += or -=")
    return :words(attribute, change, parse_words(edit input, parse_word_but_no_clause))
  }

  arithmetic =
    eat_symbol(edit input, arithmetic_symbols) else fail input.error("expected =, +=, -=, *= or /=")
  :number(attribute, arithmetic, parse_amount(edit input))
}

fn parse_amount(edit input: Scanner) -> Amount {
  if input.skip_to_token() is some('0'..='9' | '-' | '+') {
    return :fixed(parse_number(edit input))
  }

  if eat_count(edit input) is some(filter) { return :count(filter) }
  name = parse_name(edit input, "an amount")
  if input.eat(".") { return :piece(name, parse_name(edit input, "an attribute")) }
  :own(name)
}

// Reads `(none)`, or the words up to a comma or the line's end. The first can be any word.
fn parse_words(
  edit input: Scanner,
  parse_later_word: fn(edit Scanner) -> Text fails scan.ParseError,
) -> List<Text> {
  if input.eat_token("(none)") { return [] }
  var words: List<Text> = [parse_word(edit input)]
  while input.skip_to_token() is not (none | some(',')) { words.push(parse_later_word(edit input)) }
  words
}

fn parse_word(edit input: Scanner) -> Text { parse_name(edit input, "a word") }

// A clause that was put after an action is refused, as it would otherwise be read as more words.
fn parse_word_but_no_clause(edit input: Scanner) -> Text {
  start = start_of_token(edit input)
  word = parse_word(edit input)
  if Clause.all.any(clause => clause.keyword == word) {
    fail input.error_at(start, "the {word} clause belongs before on")
  }

  word
}

fn parse_number(edit input: Scanner) -> Int {
  start = start_of_token(edit input)
  _ = input.eat("-") or input.eat("+")
  if input.eat_chars_while(c => c is '0'..='9').is_empty() {
    fail input.error_at(start, "expected a number")
  }

  input.text_since(start).to_int()
    else fail input.error_at(start, "this number doesn't fit in 64 bits")
}

fn parse_attribute(edit input: Scanner, rules: Rules) -> Text {
  start = start_of_token(edit input)
  name = parse_name(edit input, "an attribute")
  if not rules.numbers.has(name) and not rules.words.has(name) {
    fail input.error_at(start, "there's no attribute named {name}")
  }

  name
}

// A filter would take a piece or an attribute with one of these names for its own keyword.
fn parse_new_name(edit input: Scanner, what: Str) -> Text {
  start = start_of_token(edit input)
  name = parse_name(edit input, what)
  if name == "all" or name == "not" { fail input.error_at(start, "{what} can't be named {name}") }

  name
}

fn parse_name(edit input: Scanner, what: Str) -> Text {
  if input.skip_to_token() is some('0'..='9') {
    fail input.error("a name can't start with a digit")
  }

  name = eat_name(edit input)
  if name.is_empty() { fail input.error("expected {what}") }
  name
}

// Skips any blanks, and returns where the next token starts, so that a message can point at it.
fn start_of_token(edit input: Scanner) -> Size {
  _ = input.skip_to_token()
  input.offset()
}

fn eat_name(edit input: Scanner) -> Str { input.eat_chars_while(c => is_name_char(c)) }

fn is_name_char(c: Char) -> Bool {
  if Int(c) > 127 { return not c.is_space() and not c.is_unsafe_to_print() }
  c is 'a'..='z' | 'A'..='Z' | '0'..='9' | '_'
}

// Scanner's own `eat_keyword` would take the "all" of "allée" for a whole word.
fn eat_keyword(edit input: Scanner, keyword: Str) -> Bool {
  // This skips the blanks, which `eat_name` doesn't. It also rules out most tokens by their first
  // byte, which saves time since several keywords are tried at each place.
  if input.skip_to_token() != keyword.get(0) { return false }
  var ahead = input
  if eat_name(edit ahead) != keyword { return false }
  input = ahead
  true
}

fn eat_symbol<T: Plain>(edit input: Scanner, symbols: [(Text, T)]) -> T? {
  for (symbol, meaning) in symbols {
    if input.eat_token(symbol) { return meaning }
  }

  none
}

fn comma_list<T: Owned>(
  edit input: Scanner,
  parse_item: fn(edit Scanner) -> T fails scan.ParseError,
) -> List<T> {
  var items = List<T>()
  while items.is_empty() or input.eat_token(",") { items.push(parse_item(edit input)) }
  items
}

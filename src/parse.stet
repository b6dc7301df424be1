// Reads a design or an order. Each is a run of words, so lines, indents and commas are only for the
// eye.
import ./counts { Count, KindId, max_count, max_kinds }
import ./design { Design, Goal, Kind, Resource, last_tick, max_resources }
import ./rulebook
import ./word { Amount, max_amount }

pub data BadInput { line: Int?, message: Text }

pub fn BadInput.text(self) -> Text {
  if @line is some(line) { "line {line}: {@message}" } else { @message }
}

const headings: List<Text> = ["resource", "building", "worker", "goal"]
const resource_properties: List<Text> = ["start", "cap"]

const kind_properties: List<Text> = [
  "start", "limit", "time", "cost", "needs", "uses", "yields", "stores", "houses",
]

const digits = ascii_set("0123456789")

type Token { text: Text, line: Int }

// The names are collected first, so that one can be used above its declaration.
type Parser { tokens: List<Token>, at: Int, resource_names: List<Text>, kind_names: List<Text> }

pub fn design(text: Str) -> Design {
  claim if succeeds { rulebook.starts_with_room(result) }

  var parser = Parser.new(text)
  var resources = List<Resource>(), kinds = List<Kind>(), goal: Goal? = none
  while parser.peek() is not none {
    heading = parser.next("a heading")
    match heading.text {
      "resource" => resources.push(parser.resource())
      "building" => kinds.push(parser.kind(is_worker: false))
      "worker" => kinds.push(parser.kind(is_worker: true))
      "goal" if goal is none => goal = parser.goal()
      "goal" => fail heading.error("there's already a goal")
      else => fail heading.unexpected("resource, building, worker or goal")
    }
  }

  // Storage does nothing for a resource with no cap.
  for r, resource in resources {
    if resource.cap is not none { continue }
    for edit kind in kinds { kind.stores[r] = 0 }
  }

  design = Design { resources, kinds, goal: goal else fail whole_file_error("there's no goal") }
  check_storage(design)
  check_housing(design)
  design
}

// Reads a list such as "house, 2 farmer", and returns the kind of each step. A name may have the
// label that a timeline gives it, as in "farmer #2".
pub fn order(design: Design, text: Str) -> List<KindId> {
  kind_names = design.kinds.map(kind => kind.name)
  tokens = tokens_of(text, has_labels: true)
  var parser = Parser { tokens, at: 0, resource_names: [], kind_names }
  var steps = List<KindId>()
  while parser.peek() is not none {
    count = parser.count()
    id = parser.kind_named()
    kind = design.kinds[id]
    room = kind.limit - kind.start
    if count > room - steps.count(step => step == id) {
      fail parser.tokens[parser.at - 1].error(
        "too many of '{kind.name}': its limit of {kind.limit} leaves room for {room}"
      )
    }

    steps.grow_by(count, id)
  }

  steps
}

// Reads the count before a name in an order, which may be left out.
fn Parser.count(edit self) -> Int {
  if not @tokens[@at].is_number() { return 1 }
  count = @next("a count")
  if not (@peek() is some(name) and not name.is_number()) {
    fail count.error("the count '{count.text}' has no name")
  }

  if count.text.to_int() is some(n) and n > 0 { return n }
  fail count.unexpected("a count of {@tokens[@at].text} from 1 to {max_count}")
}

fn tokens_of(text: Str, has_labels: Bool = false) -> List<Token> {
  with_lf = text.replace("\r\n", "\n").replace("\r", "\n")
  var tokens = List<Token>()
  for index, line in with_lf.trim_prefix("\u{feff}").lines() {
    var rest: Str? = line
    while rest is some(unread) {
      (before, after) = unread.cut('#')
      spaced = before.replace(",", " ")
      for word in spaced.words() { tokens.push(Token { text: word, line: index + 1 }) }
      rest = if has_labels and ends_with_name(before) { skip_label(after else break) } else { none }
    }
  }

  tokens
}

fn ends_with_name(text: Str) -> Bool {
  word = text.words().last()?.split(',').last() else return false
  not word.is_empty() and not begins_like_number(word)
}

// Takes what follows a "#", and returns the rest of the line if that begins with a label's number.
fn skip_label(text: Str) -> Str? {
  end = text.bytes.skip(0, digits)
  next = text.get(end) else ' '
  if end > 0 and (next.is_space() or next == ',') { text[end..] } else { none }
}

fn begins_like_number(word: Str) -> Bool { word[0] is '0'..='9' | '-' | '+' }

fn Parser.new(text: Str) -> Parser {
  var parser = Parser { tokens: tokens_of(text), at: 0, resource_names: [], kind_names: [] }
  while parser.peek() is not none {
    match parser.next("a word").text {
      "resource" => parser.resource_names.push(parser.new_name())
      "building" | "worker" => parser.kind_names.push(parser.new_name())
      else => continue
    }

    name = parser.tokens[parser.at - 1]
    if parser.resource_names.size > max_resources {
      fail name.error("the lanes have room for only {max_resources} resources")
    }

    if parser.kind_names.size > max_kinds {
      fail name.error("the lanes have room for only {max_kinds} kinds of building and worker")
    }
  }

  parser.at = 0
  parser
}

fn Parser.new_name(edit self) -> Text {
  token = @next("a name")
  name = token.text
  if token.is_number() or name.chars.any(c => c.is_unsafe_to_print()) {
    fail token.unexpected("a name")
  }

  if [headings, resource_properties, kind_properties].any(keywords => keywords.has(name)) {
    fail token.error("'{name}' is a keyword, so it can't be a name")
  }

  if @resource_names.has(name) or @kind_names.has(name) {
    fail token.error("'{name}' is declared twice")
  }

  name
}

fn Parser.resource(edit self) -> Resource {
  name = @next("a name")
  var resource = Resource { name: name.text }, seen = List<Text>()
  while @property(resource_properties, edit seen) is some(property) {
    amount = @number(0, max_amount)
    if property == "start" { resource.start = amount } else { resource.cap = amount }
  }

  resource
}

fn Parser.kind(edit self, is_worker: Bool) -> Kind {
  name = @next("a name")
  var seen = List<Text>()
  var kind = Kind {
    name: name.text,
    is_worker,
    cost: List.filled(@resource_names.size, 0),
    needs: List.filled(@kind_names.size, 0),
    yields: List.filled(@resource_names.size, 0),
    stores: List.filled(@resource_names.size, 0),
  }

  while @property(kind_properties, edit seen) is some(property) {
    match property {
      "start" => kind.start = @number(0, max_count)
      "limit" => kind.limit = @number(0, max_count)
      "time" => kind.time = @number(1, last_tick)
      "cost" => kind.cost = @amounts(:resources).stock
      "needs" => kind.needs = @amounts(:kinds).counts
      "uses" => kind.workplace = @kind_named()
      "yields" => kind.yields = @amounts(:resources).stock
      "stores" => kind.stores = @amounts(:resources).stock
      "houses" => kind.houses = @number(1, max_amount)
      else => panic("every property has an arm")
    }
  }

  if not seen.has("limit") { fail name.error("{name.text} has no limit") }
  if kind.start > kind.limit { fail name.error("{name.text} starts above its limit") }
  if kind.start < kind.limit and kind.time == 0 { fail name.error("{name.text} has no time") }
  kind
}

fn Parser.goal(edit self) -> Goal {
  Amounts { stock, counts } = @amounts(:either)
  Goal { stock, counts }
}

// Returns the next property of a declaration, or none where the declaration ends.
fn Parser.property(edit self, allowed: [Text], edit seen: List<Text>) -> Text? {
  if headings.has((try @peek()).text) { return none }
  token = @next("a property")
  if not allowed.has(token.text) { fail token.unexpected("one of {allowed.join(", ")}") }
  if seen.has(token.text) { fail token.error("'{token.text}' is given twice") }
  seen.push(token.text)
  token.text
}

// What the names in a list may stand for.
table Named | expected: Str {
  resources | "a resource"
  kinds     | "a building or a worker"
  either    | "a resource, a building or a worker"
}

// It has an item for each resource and for each kind, which is 0 if that isn't named.
type Amounts { stock: List<Amount>, counts: List<Count> }

// Reads a list such as "50 wood, 2 farm".
fn Parser.amounts(edit self, named: Named) -> Amounts {
  var stock = List.filled(@resource_names.size, Amount(0))
  var counts = List.filled(@kind_names.size, Count(0))
  loop {
    amount = @number(1, max_amount)
    name = @next(named.expected)
    if named != :kinds and @resource_names.find(name.text) is some(resource) {
      if stock[resource] > 0 { fail name.error("{name.text} is listed twice") }
      stock[resource] = amount
    } else if named != :resources and @kind_names.find(name.text) is some(kind) {
      if counts[kind] > 0 { fail name.error("{name.text} is listed twice") }
      if amount > max_count {
        fail name.error("there can be at most {max_count} of {name.text}")
      }

      counts[kind] = amount
    } else {
      fail name.unexpected(named.expected)
    }

    if not (@peek() is some(token) and token.is_number()) { return Amounts { stock, counts } }
  }
}

fn Parser.kind_named(edit self) -> Int {
  name = @next(Named.kinds.expected)
  @kind_names.find(name.text) else fail name.unexpected(Named.kinds.expected)
}

fn Parser.number(edit self, low: Int, high: Int) -> Int {
  expected = "a whole number from {low} to {high}"
  token = @next(expected)
  if token.text.to_int() is some(n) and low <= n <= high { return n }
  fail token.unexpected(expected)
}

fn Parser.peek(self) -> read Token? { @tokens.get(@at) }

fn Parser.next(edit self, expected: Str) -> Token {
  if @at == @tokens.size {
    fail @tokens[@at - 1].error("expected {expected}, but the file ends")
  }

  @at += 1
  @tokens[@at - 1]
}

fn Token.is_number(self) -> Bool { begins_like_number(@text) }

fn Token.error(self, message: Str) -> BadInput { BadInput { line: @line, message } }

fn Token.unexpected(self, expected: Str) -> BadInput {
  @error("expected {expected}, but found '{@text}'")
}

fn whole_file_error(message: Str) -> BadInput { BadInput { line: none, message } }

fn check_storage(design: Design) {
  claim if succeeds {
    every r, resource in design.resources { rulebook.fits(design, [], 0, r, resource.start) }
  }

  for r, resource in design.resources {
    if resource.cap is some(cap) {
      storage = cap + design.kinds.sum(kind => kind.start * kind.stores[r])
      if resource.start > storage {
        fail whole_file_error("{resource.name} starts at {resource.start}, but only {storage} fits")
      }

      check_fits_lane(
        "the storage for {resource.name}",
        cap + design.kinds.sum(kind => kind.limit * kind.stores[r]),
      )
    }

    check_fits_lane(
      "the income of {resource.name}",
      design.kinds.sum(kind => kind.limit * kind.yields[r]),
    )
  }
}

fn check_housing(design: Design) {
  claim if succeeds and design.has_housing() {
    rulebook.workers(design, []) <= rulebook.homes(design, [], 0)
  }

  if not design.has_housing() { return }
  workers = design.kinds.sum(kind => if kind.is_worker { kind.start } else { 0 })
  housing = design.kinds.sum(kind => kind.start * kind.houses)
  if workers > housing {
    fail whole_file_error("the village starts with {workers} workers, but houses only {housing}")
  }

  check_fits_lane("housing", design.kinds.sum(kind => kind.limit * kind.houses))
}

fn check_fits_lane(what: Str, most: Int) {
  if most > max_amount {
    fail whole_file_error("{what} could reach {most}, but a lane holds at most {max_amount}")
  }
}

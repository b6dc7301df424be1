import random
import ./samples { one_of }

const sample = """
  # Names may be used before they're declared.
  goal 1 hut, 30 wood
  resource wood  start 20  cap 50
  worker cutter  start 1  limit 3  time 4  cost 10 wood  uses hut  yields 2 wood
  building hut
    limit 2, time 6
    needs 1 cutter  # A comment can end any line.
    stores 25 wood
  """

fn error_of(text: Str) -> Text {
  _ = design(text) catch e {
    return if e.line is some(line) { "{line}: {e.message}" } else { e.message }
  }

  "no error"
}

test "every property is read" {
  read = design(sample)
  expect read.resources == [Resource { name: "wood", start: 20, cap: 50 }]
  expect read.goal == Goal { stock: [30], counts: [0, 1] }
  expect read.kinds[0] == Kind {
    name: "cutter",
    is_worker: true,
    start: 1,
    limit: 3,
    time: 4,
    cost: [10],
    needs: [0, 0],
    workplace: 1,
    yields: [2],
    stores: [0],
  }

  expect read.kinds[1] == Kind {
    name: "hut",
    is_worker: false,
    limit: 2,
    time: 6,
    cost: [0],
    needs: [1, 0],
    yields: [0],
    stores: [25],
  }

  expect not read.has_housing()
  expect design("building hall start 1 limit 1 houses 5 goal 1 hall").kinds[0].houses == 5
}

test "a cap may be left out, and then nothing stores that resource" {
  read = design("""
    building shed limit 2 time 1 stores 32767 gold, 5 wood, 32767 gas yields 1 gold houses 2
    resource gold start 32767  resource wood cap 0  goal 1 shed  resource gas
    """)
  expect read.resources.map(resource => resource.cap) == [none, 0, none]
  expect read.resources.map(resource => resource.start) == [32_767, 0, 0]
  expect read.kinds[0].stores == [0, 5, 0]
  expect read.kinds[0].yields == [1, 0, 0] and read.kinds[0].houses == 2
}

test "the other limits hold for a resource with no cap" {
  start = "resource a goal 1 a building b time 1 limit 2"
  expect error_of("{start} yields 16384 a")
    == "the income of a could reach 32768, but a lane holds at most 32767"
  expect error_of("{start} {each("cost", "stores")} 32768 a")
    == "1: expected a whole number from 1 to 32767, but found '32768'"
  expect error_of("{start} stores 1 a, 1 a") == "1: a is listed twice"
  expect error_of("resource a start 32768")
    == "1: expected a whole number from 0 to 32767, but found '32768'"
}

test "a mistake is reported with its line" {
  expect error_of("\nfarm") == "2: expected resource, building, worker or goal, but found 'farm'"
  expect error_of("resource") == "1: expected a name, but the file ends"
  expect error_of("resource 5") == "1: expected a name, but found '5'"
  expect error_of("worker time") == "1: 'time' is a keyword, so it can't be a name"
  expect error_of("resource a\nworker a") == "2: 'a' is declared twice"
  expect error_of("resource a cap")
    == "1: expected a whole number from 0 to 32767, but the file ends"
  expect error_of("resource a time 1") == "1: expected one of start, cap, but found 'time'"
  expect error_of("resource a cap 1 cap 2") == "1: 'cap' is given twice"
  expect error_of("worker a") == "1: a has no limit"
  expect error_of("worker a limit 1") == "1: a has no time"
  expect error_of("worker a limit 1 start 2") == "1: a starts above its limit"
  expect error_of("worker a time 0") == "1: expected a whole number from 1 to 32767, but found '0'"
  expect error_of("worker a cost 1 a") == "1: expected a resource, but found 'a'"
  expect error_of("worker a uses b") == "1: expected a building or a worker, but found 'b'"
  expect error_of("worker a needs 1 a 2 a") == "1: a is listed twice"
  expect error_of("resource a cap 1 goal 1 a\ngoal 1 a") == "2: there's already a goal"
  expect error_of("") == "there's no goal"
}

test "a village can't start with more than it holds" {
  expect error_of("resource a start 2 cap 1 goal 1 a") == "a starts at 2, but only 1 fits"
  expect error_of("worker a start 2 limit 2 building b start 1 limit 1 houses 1 goal 1 a")
    == "the village starts with 2 workers, but houses only 1"
}

test "a design that could outgrow a lane is refused" {
  start = "resource a cap 1 goal 1 a building b time 1 limit 2"
  too_much = "but a lane holds at most 32767"
  expect error_of("{start} stores 16383 a") == "no error"
  expect error_of("{start} stores 16384 a") == "the storage for a could reach 32769, {too_much}"
  expect error_of("{start} yields 16384 a") == "the income of a could reach 32768, {too_much}"
  expect error_of("{start} houses 16384") == "housing could reach 32768, {too_much}"
  expect error_of("{start} needs 128 b") == "1: there can be at most 127 of b"
  expect error_of("resource a cap 32768")
    == "1: expected a whole number from 0 to 32767, but found '32768'"
  expect error_of(List.filled_by(8, i => "resource r{i}").join("\n"))
    == "8: the lanes have room for only 7 resources"
  expect error_of(List.filled_by(33, i => "worker w{i}").join("\n"))
    == "33: the lanes have room for only 32 kinds of building and worker"
}

test "damaged text is read or refused, without a panic" (position: u16, new_byte: u8?) {
  var text = copy sample.bytes
  at = Int(position) % text.size
  if new_byte is some(byte) { text[at] = byte } else { text.truncate(at) }
  _ = error_of(text.utf8_lossy())
}

fn order_error_of(text: Str) -> Text {
  sample_design = design(sample)
  _ = order(sample_design, text) catch e { return "{e.line else 0}: {e.message}" }
  "no error"
}

test "an order lists names, each with an optional count" {
  read = design(sample)
  expect order(read, "hut, 2 cutter hut") == [1, 0, 0, 1]
  expect order(read, "\u{feff}# cutter\r\ncutter #2\r\n2,\n  hut,,") == [0, 1, 1]
  expect order(read, each("", "\n, # hut")).is_empty()
}

test "a mistake in an order is reported with its line and its word" {
  expect order_error_of("hut\nbarn") == "2: expected a building or a worker, but found 'barn'"
  expect order_error_of("2 wood") == "1: expected a building or a worker, but found 'wood'"
  expect order_error_of("hut\n2\n") == "2: the count '2' has no name"
  expect order_error_of("2\n1 hut") == "1: the count '2' has no name"
  count = each("0", "-1", "1.5", "2x", "99999999999999999999")
  expect order_error_of("\n{count} hut")
    == "2: expected a count of hut from 1 to 127, but found '{count}'"
}

test "an order has to keep to the limits, counting what the village starts with" {
  expect order_error_of("2 cutter, 2 hut") == "no error"
  expect order_error_of(each("2 cutter\ncutter", "\n3 cutter", "cutter\n{Int.max_value()} cutter"))
    == "2: too many of 'cutter': its limit of 3 leaves room for 2"
}

// Draws some steps, and writes them in lines, with all that an order may have for the eye.
fn written_order(design: Design, edit rng: random.Rng) -> (List<KindId>, List<Text>) {
  var steps = List<KindId>(), lines = List<Text>()
  for _ in 0..rng.below(6) {
    var items = List<Text>()
    for _ in 0..rng.below(4) {
      (id, count) = (rng.below(design.kinds.size), rng.between(1, 2))
      steps.grow_by(count, id)
      label = one_of(edit rng, ["", "#0", " #2", " \t#007", "  #99999999999999999999"])
      items.push("{if count > 1 { "{count} " } else { "" }}{design.kinds[id].name}{label}")
    }

    listed = items.join(one_of(edit rng, [" ", "\t", ",", " , "]))
    lines.push(listed + one_of(edit rng, ["", " ", ",", " # 2 a", " #2nd a", ", #1 a", " ##1 a"]))
  }

  (steps, lines)
}

const roomy = "building a limit 99 time 1  worker b2 limit 99 time 1  goal 1 a"

test "however an order is written, just its steps are read" (seed: u64) {
  var rng = random.new(seed)
  read = design(roomy)
  (steps, lines) = written_order(read, edit rng)
  expect order(read, lines.join("\n")) == steps
}

test "a # that isn't a label begins a comment" {
  read = design(roomy)
  comment = each("#", "# 2", "#2nd", "#2#3", "#-2", "#2.", "#2 #3", ", #2", "\n#2", "\n #2")
  expect order(read, "a {comment} b2") == [0]
  expect order(read, "a 2 #1 a\nb2") == [0, 1, 1]
  expect design("{roomy} #2 b2") == read
}

// Gives each line an ending of its own. A CR is never put just before an LF, since that's one
// ending.
fn with_any_endings(lines: [Text], edit rng: random.Rng) -> Text {
  var text = ""
  for line in lines {
    text += line
    text += one_of(
      edit rng,
      if text.ends_with("\r") { ["\r\n", "\r"] } else { ["\r\n", "\r", "\n"] },
    )
  }

  text
}

test "line endings change neither what's read nor the line of a mistake" (seed: u64) {
  var rng = random.new(seed)
  var lines = sample.lines().map(line => Text(line))
  expect design(with_any_endings(lines, edit rng)) == design(sample)

  at = rng.between(0, lines.size)
  lines.insert(at, "worker 5")
  expect error_of(with_any_endings(lines, edit rng)) == "{at + 1}: expected a name, but found '5'"

  read = design(roomy)
  (steps, listed) = written_order(read, edit rng)
  text = with_any_endings(listed, edit rng)
  expect order(read, text) == steps
  expect order(read, "{text}2") fails BadInput {
    line: listed.size + 1,
    message: "the count '2' has no name",
  }
}

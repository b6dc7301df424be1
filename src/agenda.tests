import ./parse

// The last tick for each purchase that has one, by kind.
fn last_ticks(text: Str, deadline: Tick) -> List<List<Int>> {
  design = parse.design(text)
  last_ticks_of(Agenda.new(design, deadline))
}

fn last_ticks_of(agenda: Agenda) -> List<List<Int>> {
  List.filled_by(agenda.design.kinds.size, id => {
    agenda.windows(id).map(window => window.latest).filter(latest => latest != no_latest)
  })
}

const army = """
  building forge     limit 1  time 7
  building barracks  limit 2  time 10  needs 1 forge
  worker archer      limit 9  time 3   uses barracks
  goal 5 archer
  """

test "needs and busy workplaces add up to a lead" {
  expect last_ticks(army, 26) == [[0], [7], [17, 20, 20, 23, 23]]
  expect last_ticks(army, 25) fails Impossible {}
}

fn halves(design: Design, deadline: Tick) -> List<Agenda> {
  agenda = Agenda.new(design, deadline)
  doubt = agenda.last_doubt() else panic("there's a doubt")
  agenda.split(doubt)
}

test "a second workplace is either paid for in time, or done without" {
  design = parse.design(army)
  [with_it, without] = halves(design, 40) else panic("both can be met")
  expect last_ticks_of(with_it) == [[14], [21, 27], [31, 34, 34, 37, 37]]
  expect last_ticks_of(without) == [[8], [15], [25, 28, 31, 34, 37]]
  expect without.last_doubt() is none

  // No tick falls between the halves.
  expect without.windows(1)[1].earliest == with_it.windows(1)[1].latest + 1

  // There's no time to do without it.
  expect halves(design, 26).size == 1
}

test "housing and storage are due before what needs them" {
  expect last_ticks(
    """
      resource wood cap 10
      building mill start 1 limit 1 yields 9 wood houses 1
      building house limit 3 time 4 houses 2
      building shed limit 3 time 6 stores 10 wood
      worker archer limit 4 time 5 cost 25 wood uses mill
      goal 4 archer
      """,
    100,
  ) == [[], [81, 91], [74, 74], [80, 85, 90, 95]]
}

test "gatherers are due in time to pay for the goal" {
  camp = """
    resource gold cap 99
    building hall start 1 limit 1
    building mine limit 1 time 5
    worker miner limit 2 time 10 uses hall needs 1 mine yields 1 gold
    goal 60 gold
    """
  expect last_ticks(camp, 100) == [[], [50], [55]]
  expect last_ticks(camp, 50) == [[], [0], [5, 15]]
  expect last_ticks(camp, 49) fails Impossible {}
}

test "what can't help has no window" {
  design = parse.design("""
    building hall start 1 limit 1 houses 1
    building house limit 9 time 1 houses 2
    building quarry limit 1 time 1
    building statue limit 5 time 1 needs 1 quarry
    worker archer limit 9 time 1
    goal 4 archer
    """)
  agenda = Agenda.new(design, 10)
  expect List.filled_by(5, id => agenda.windows(id).size) == [0, 2, 0, 0, 4]
}

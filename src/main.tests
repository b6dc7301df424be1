// These tests run the real main on a simulated machine. So do those in timelines.tests,
// orders.tests and no_caps.tests, which are about what it prints.
import clock { FakeClock }
import server/scenarios { CommandResult, run_command, start_command }

pub const hamlet: [u8] = embed "../designs/hamlet.txt"
const castle: [u8] = embed "../designs/castle.txt"
const next_age: [u8] = embed "../designs/next_age.txt"

pub fn with_tool(scene: fn()) {
  scenarios.run(main, autostart: false, files: [("hamlet", hamlet.utf8_lossy())], scene)
}

// Times an order for the hamlet, or else for the design that's given.
pub fn run_order(order: Str, design: Str? = none, options: Str = "") -> CommandResult {
  scenarios.write_file("order", order)
  run_command("--order order {options}", input: design else hamlet.utf8_lossy())
}

// The command line

test "the limits are a minute and 2000 megabytes by default" {
  defaults = Options { file: none, order: none }
  expect defaults.time_limit == 1m and defaults.memory_limit == 2000
}

test "a memory limit has to be a whole number of 100 or more" with scenarios {
  with_tool(() => {
    run = run_command("--memory-limit {each("99", "0", "-200", "100.5", "200M", "lots")} hamlet")
    expect run.exit_code == 2 and run.stdout == "" and run.stderr.contains("--memory-limit")
  })
}

test "the last of a repeated option counts" with scenarios {
  with_tool(() => {
    scenarios.write_file("first", "mine\n")
    scenarios.write_file("last", "flag\n")
    scenarios.write_file(
      "design",
      """
        resource gold start 10 cap 100
        building mine start 1 limit 2 time 5 cost 10 gold yields 1 gold
        building flag limit 1 time 2 cost 6 gold
        goal 61 gold
        """,
    )
    run = run_command("--order first --time-limit 0s --order last --time-limit 5s design")
    expect run.exit_code == 0 and run.stdout == """
      This order takes 39 ticks at best. The fastest plan takes 33 ticks.

      tick  step       ready  waited  held up by  gold
         0  flag           2                         4
         6  + mine #2     11       6  gold           0
        39  goal met              33  gold          61

      Ticks held up by: gold 39.
      Ticks lost: 6 at step 1 (flag).

      """
  })
}

// Input and output

test "a design that can't be read exits with 2" with scenarios {
  with_tool(() => {
    expect run_command("x")
      == CommandResult { exit_code: 2, stderr: "opening: \"x\": no such file or folder\n" }
    expect run_command("", input: "\nbuilding hut")
      == CommandResult { exit_code: 2, stderr: "opening: line 2: hut has no limit\n" }
    expect run_command("") == CommandResult { exit_code: 2, stderr: "opening: there's no goal\n" }
  })
}

test "a cap without a number is refused" with scenarios {
  with_tool(() => {
    run = run_command("", input: """
      resource wood start 5 cap
      building camp start 1 limit 1 yields 1 wood
      goal 9 wood
      """)
    expect run == CommandResult {
      exit_code: 2,
      stderr: "opening: line 2: expected a whole number from 0 to 32767, but found 'building'\n",
    }
  })
}

test "storage that could outgrow a lane by one is refused" with scenarios {
  with_tool(() => {
    run = run_command("", input: """
      resource wood cap 2
      building shed limit 2 time 1 stores 16383 wood
      goal 1 shed
      """)
    expect run == CommandResult {
      exit_code: 2,
      stderr: "opening: the storage for wood could reach 32768, but a lane holds at most 32767\n",
    }
  })
}

test "a design that isn't UTF-8 is refused" with scenarios {
  with_tool(() => {
    scenarios.write_file("x", [0xff])
    expect run_command("x")
      == CommandResult { exit_code: 2, stderr: "opening: the design isn't UTF-8\n" }
  })
}

test "a reader that goes away ends the tool with 141" with scenarios {
  with_tool(() => {
    process = start_command("hamlet")
    process.close_output()
    expect process.wait_for_exit(1m) == 141
  })
}

// Goals with no plan

test "a goal that's out of reach exits with 1" with scenarios {
  with_tool(() => {
    expect run_command("", input: "resource wood cap 5  goal 1 wood") == CommandResult {
      exit_code: 1,
      stdout: "No plan meets the goal:\n- the goal needs 1 wood, but there can never be any\n",
    }

    run = run_command(
      "",
      input: "building a limit 1 time 1 building b limit 1 time 32767 needs 1 a goal 1 b",
    )
    expect run.exit_code == 1
    expect run.stdout.starts_with("No plan meets the goal within 32,767 ticks.\n")
  })
}

test "too little housing for the goal is a plain reason" with scenarios {
  with_tool(() => {
    run = run_command("", input: """
      building hall start 1 limit 1 houses 1
      building house limit 2 time 4 houses 2
      worker archer limit 6 time 3 uses hall
      goal 6 archer
      """)
    expect run.exit_code == 1 and run.stdout == """
      No plan meets the goal:
      - the goal needs housing for 6, but there can never be more than 5

      """
  })
}

test "a plain dead end is settled, however much else could be bought"
    with Clock = FakeClock { step: 20 } {
  design = parse.design(
    next_age.utf8_lossy()
      .replace("cost 100 wood", "cost 100 wood, 60 gold")
      .replace("limit 14", "limit 40")
      .replace("limit 10  time 25", "limit 40  time 25")
      .replace("limit 8", "limit 20")
  )
  (order, step) = each(("mill", 1), ("farmer, house, mill, barracks, woodcutter", 3))
  reply = answer(Question { design, order: parse.order(design, order) }, 5s, 2000)
  expect reply.text == "No plan meets the goal after step {step} (mill).\n"
  expect reply.exit_code == 1
}

// The time and memory limits

test "a search that runs out of time settles nothing" with scenarios {
  with_tool(() => {
    run = run_command("--time-limit 0s hamlet")
    expect run.exit_code == 3 and run.stdout.starts_with("No plan was found. Some branches")
  })
}

// A second passes at each reading, so this doesn't depend on the machine's speed.
test "a search stops as soon as it sees that its time is up" with Clock = FakeClock { step: 1000 } {
  seconds = each(1, 5, 30)
  design = parse.design(castle.utf8_lossy())
  reply = answer(Question { design }, Duration.from_seconds(seconds), 2000)
  expect reply.exit_code == 3 and reply.text.contains("raise --time-limit")

  // One reading starts the clock, and the search may ask again as it winds up.
  expect 1 + seconds <= Clock.monotonic.calls.size <= 3 + seconds
}

test "a plan isn't called fastest while branches are left" {
  expect report.headline(5, stopped_by: :time)
    == "Best plan found: 5 ticks. Some branches weren't tried, so raise --time-limit to settle it.\n"
  expect report.headline(5, stopped_by: :memory)
    == "Best plan found: 5 ticks. Some branches weren't tried, so raise --memory-limit to settle it.\n"
  expect report.headline(none, stopped_by: :memory)
    == "No plan was found. Some branches weren't tried, so raise --memory-limit to settle it.\n"
}

test "a memory limit that isn't reached changes nothing" with scenarios {
  with_tool(() => {
    expect run_command("--memory-limit {each(100, Int.max_value())} hamlet")
      == run_command("hamlet")
    run = run_command(
      "--memory-limit 100 --time-limit 0s",
      input: "building hut limit 1 time 5 goal 1 hut",
    )
    expect run.exit_code == 3 and run.stderr.starts_with("States examined: ")
    expect run.stdout
      == "No plan was found. Some branches weren't tried, so raise --time-limit to settle it.\n"
  })
}

test "an order that meets the goal by itself gets a timeline with no time to search"
    with scenarios {
  with_tool(() => {
    run = run_order("house, 2 storehouse, watchtower, farmer", options: "--time-limit 0s")
    expect run.exit_code == 3
      and run.stdout.starts_with(
        "This order takes 500 ticks at best. Some branches weren't tried, so raise --time-limit to compare it.\n\ntick"
      )
    expect run.stdout.contains("500  goal met") and not run.stdout.contains("Ticks lost")
  })
}

test "an order whose own time isn't settled gets the usual headlines" with scenarios {
  with_tool(() => {
    untried = "Some branches weren't tried, so raise --time-limit to settle it.\n"
    unfinished = run_order("house", options: "--time-limit 0s")
    expect unfinished.exit_code == 3 and unfinished.stdout == "No plan was found. {untried}"

    run = run_order(
      "flag, keep",
      """
        resource gold start 10 cap 100
        building mine start 1 limit 2 time 5 cost 10 gold yields 1 gold
        building flag limit 1 time 1
        building keep limit 1 time 1 cost 99 gold
        goal 60 gold
        """,
      "--time-limit 0s",
    )
    expect run.exit_code == 3 and run.stdout.starts_with("Best plan found: 50 ticks. {untried}")
    expect run.stdout.ends_with("gold 50.\nThe goal is met before step 2 (keep).\n")
  })
}

test "one time limit covers all of an order's searches" with Clock = FakeClock { step: 1000 } {
  design = parse.design(hamlet.utf8_lossy())
  order = parse.order(design, "farmer, house, storehouse, 2 woodcutter, storehouse, watchtower")
  seconds = each(1, 30, 100, 200)
  reply = answer(Question { design, order }, Duration.from_seconds(seconds), 2000)
  expect reply.exit_code == 3 and reply.text.contains("raise --time-limit to compare it")
  expect 1 + seconds <= Clock.monotonic.calls.size <= 3 + seconds
}

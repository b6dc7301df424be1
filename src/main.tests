// These tests run the real main on a simulated machine.
import clock { FakeClock }
import server/scenarios { CommandResult, run_command, start_command }

const hamlet: [u8] = embed "../designs/hamlet.txt"
const castle: [u8] = embed "../designs/castle.txt"
const next_age: [u8] = embed "../designs/next_age.txt"

fn with_tool(scene: fn()) {
  scenarios.run(main, autostart: false, files: [("hamlet", hamlet.utf8_lossy())], scene)
}

test "it prints the timeline, and what held up each step" with scenarios {
  with_tool(() => {
    run = run_command("hamlet")
    expect run.exit_code == 0
    expect run.stderr
      == "States examined: 114, of which 12 were beaten by another and 22 were too slow.\n"
    expect run.stdout == """
      Fastest plan: 184 ticks. Every other branch was ruled out.

      tick  step           ready  waited  held up by             food  wood
         0  woodcutter #2     15                                   50    40
         0  house             20                                   50    10
        20  woodcutter #3     35      20  housing                  20    35
        33  storehouse #1     58      13  wood                     33     1
        50  woodcutter #4     65      17  food                      0    50
        58  storehouse #2     83       8  builder busy              8    14
       144  watchtower       184      86  wood                     14     1
       184  goal met                  40  watchtower unfinished    54   161

      Ticks held up by: wood 99, watchtower unfinished 40, housing 20, food 17, builder busy 8.

      """
  })
}

test "a step that shares its tick still shows what held it up" with scenarios {
  with_tool(() => {
    run = run_command("", input: """
      resource wood cap 99  resource stone cap 99
      building mill start 1 limit 1 yields 1 wood, 1 stone
      building hut  limit 1 time 1  cost 10 wood
      building keep limit 1 time 50 cost 10 stone
      goal 1 hut, 1 keep
      """)
    expect run.stdout == """
      Fastest plan: 60 ticks. Every other branch was ruled out.

      tick  step      ready  waited  held up by       wood  stone
        10  hut          11      10  wood                0     10
        10  keep         60          stone               0      0
        60  goal met             50  keep unfinished    50     50

      Ticks held up by: keep unfinished 50, wood 10, stone 10.

      """
  })
}

test "a wait for storage is blamed on storage" with scenarios {
  with_tool(() => {
    run = run_command("", input: """
      resource wood start 0 cap 100
      building mill start 1 limit 1 yields 10 wood
      building shed limit 1 time 500 stores 10 wood
      building keep limit 1 time 5 cost 110 wood
      goal 1 keep
      """)
    expect run.exit_code == 0 and run.stdout == """
      Fastest plan: 506 ticks. Every other branch was ruled out.

      tick  step      ready  waited  held up by          wood
         0  shed        500                                 0
       501  keep        506     501  wood storage, wood     0
       506  goal met              5  keep unfinished       50

      Ticks held up by: wood storage 490, wood 11, keep unfinished 5.
      Lost to full storage: 4900 wood.

      """
  })
}

test "so is the goal's, for each tick on which the stock stood full" with scenarios {
  with_tool(() => {
    run = run_command("", input: """
      resource gold start 20 cap 20
      building mine start 1 limit 1 yields 2 gold
      building chest limit 1 time 6 stores 10 gold
      building vault limit 1 time 25 stores 30 gold
      goal 50 gold
      """)
    expect run.exit_code == 0 and run.stdout == """
      Fastest plan: 35 ticks. Every other branch was ruled out.

      tick  step      ready  waited  held up by          gold
         0  chest         6                                20
         0  vault        25                                20
        35  goal met             35  gold storage, gold    50

      Ticks held up by: gold storage 20, gold 15.
      Lost to full storage: 40 gold.

      """
  })
}

test "a full stock isn't blamed if the step didn't lack it" with scenarios {
  with_tool(() => {
    run = run_command("", input: """
      resource wood cap 10
      building mill start 1 limit 1 yields 5 wood
      building shed limit 1 time 8 stores 10 wood
      building hall limit 1 time 30
      building keep limit 1 time 4 cost 20 wood needs 1 hall
      goal 1 keep
      """)
    expect run.exit_code == 0 and run.stdout == """
      Fastest plan: 34 ticks. Every other branch was ruled out.

      tick  step      ready  waited  held up by       wood
         0  shed          8                              0
         0  hall         30                              0
        30  keep         34      30  hall unfinished     0
        34  goal met              4  keep unfinished    20

      Ticks held up by: hall unfinished 30, keep unfinished 4.
      Lost to full storage: 130 wood.

      """
  })
}

test "only the ticks since the step before count against storage" with scenarios {
  with_tool(() => {
    run = run_command("", input: """
      resource wood cap 10
      resource stone cap 99
      building mill start 1 limit 1 yields 5 wood, 1 stone
      building shed limit 1 time 20 stores 10 wood
      building wall limit 1 time 16 cost 12 stone
      building keep limit 1 time 6 cost 20 wood
      goal 1 keep, 1 wall
      """)
    expect run.exit_code == 0 and run.stdout == """
      Fastest plan: 28 ticks. Every other branch was ruled out.

      tick  step      ready  waited  held up by                        wood  stone
         0  shed         20                                               0      0
        12  wall         28      12  stone                               10      0
        22  keep         28      10  wood storage, wood                   0     10
        28  goal met              6  wall unfinished, keep unfinished    20     16

      Ticks held up by: stone 12, wood storage 8, wall unfinished 6, keep unfinished 6, wood 2.
      Lost to full storage: 100 wood.

      """
  })
}

test "steps on one tick each name the storage, which counts once" with scenarios {
  with_tool(() => {
    run = run_command("", input: """
      resource wood cap 10
      resource stone cap 99
      building mill start 1 limit 1 yields 40 wood, 1 stone
      building shed limit 1 time 9 stores 40 wood
      building gate limit 1 time 7 cost 20 wood
      building keep limit 1 time 7 cost 30 wood, 10 stone
      goal 1 gate, 1 keep
      """)
    expect run.exit_code == 0 and run.stdout == """
      Fastest plan: 17 ticks. Every other branch was ruled out.

      tick  step      ready  waited  held up by                        wood  stone
         0  shed          9                                               0      0
        10  gate         17      10  wood storage, wood                  30     10
        10  keep         17          wood storage, wood, stone            0      0
        17  goal met              7  gate unfinished, keep unfinished    50      7

      Ticks held up by: stone 10, wood storage 8, gate unfinished 7, keep unfinished 7, wood 2.
      Lost to full storage: 580 wood.

      """
  })
}

test "what's lost to full storage is reported" with scenarios {
  with_tool(() => {
    run = run_command("", input: """
      resource wood cap 10
      building mill start 1 limit 1 yields 9 wood
      building shed limit 1 time 5 stores 5 wood
      goal 12 wood
      """)
    expect run.stdout.contains(
      "Ticks held up by: wood storage 3, wood 3.\nLost to full storage: 39 wood.\n"
    )
  })
}

test "a search that runs out of time settles nothing" with scenarios {
  with_tool(() => {
    run = run_command("--time-limit 0s hamlet")
    expect run.exit_code == 3 and run.stdout.starts_with("No plan was found. Some branches")
  })
}

// A second passes at each reading, so this doesn't depend on the machine's speed.
test "a search stops as soon as it sees that its time is up" with Clock = FakeClock { step: 1000 } {
  seconds = each(1, 5, 30)
  (text, exit_code, _) =
    answer(parse.design(castle.utf8_lossy()), Duration.from_seconds(seconds), 2000)
  expect exit_code == 3 and text.contains("raise --time-limit")

  // One reading starts the clock, and the search may ask again as it winds up.
  expect 1 + seconds <= Clock.monotonic.calls.size <= 3 + seconds
}

test "a plan isn't called fastest while branches are left" {
  expect report.headline(5, stopped_by: :time)
    == "Best plan found: 5 ticks. Some branches weren't tried, so raise --time-limit to settle it.\n"
  expect report.headline(5, stopped_by: :memory)
    == "Best plan found: 5 ticks. Some branches weren't tried, so raise --memory-limit to settle it.\n"
  expect report.headline(none, stopped_by: :memory)
    == "No plan was found. Some branches weren't tried, so raise --memory-limit to settle it.\n"
}

test "a memory limit that isn't reached changes nothing" with scenarios {
  with_tool(() => {
    expect run_command("--memory-limit {each(100, Int.max_value())} hamlet")
      == run_command("hamlet")
    run = run_command(
      "--memory-limit 100 --time-limit 0s",
      input: "building hut limit 1 time 5 goal 1 hut",
    )
    expect run.exit_code == 3 and run.stderr.starts_with("States examined: ")
    expect run.stdout
      == "No plan was found. Some branches weren't tried, so raise --time-limit to settle it.\n"
  })
}

test "the limits are a minute and 2000 megabytes by default" {
  defaults = Options { file: none, order: none }
  expect defaults.time_limit == 1m and defaults.memory_limit == 2000
}

test "a memory limit has to be a whole number of 100 or more" with scenarios {
  with_tool(() => {
    run = run_command("--memory-limit {each("99", "0", "-200", "100.5", "200M", "lots")} hamlet")
    expect run.exit_code == 2 and run.stdout == "" and run.stderr.contains("--memory-limit")
  })
}

test "a goal that's out of reach exits with 1" with scenarios {
  with_tool(() => {
    expect run_command("", input: "resource wood cap 5  goal 1 wood") == CommandResult {
      exit_code: 1,
      stdout: "No plan meets the goal:\n- the goal needs 1 wood, but there can never be any\n",
    }

    run = run_command(
      "",
      input: "building a limit 1 time 1 building b limit 1 time 32767 needs 1 a goal 1 b",
    )
    expect run.exit_code == 1
    expect run.stdout.starts_with("No plan meets the goal within 32,767 ticks.\n")
  })
}

test "a design that can't be read exits with 2" with scenarios {
  with_tool(() => {
    expect run_command("x")
      == CommandResult { exit_code: 2, stderr: "opening: \"x\": no such file or folder\n" }
    expect run_command("", input: "\nbuilding hut")
      == CommandResult { exit_code: 2, stderr: "opening: line 2: hut has no limit\n" }
    expect run_command("") == CommandResult { exit_code: 2, stderr: "opening: there's no goal\n" }
  })
}

test "a reader that goes away ends the tool with 141" with scenarios {
  with_tool(() => {
    process = start_command("hamlet")
    process.close_output()
    expect process.wait_for_exit(1m) == 141
  })
}

// Times an order for the hamlet, or else for the design that's given.
fn run_order(order: Str, design: Str? = none, options: Str = "") -> CommandResult {
  scenarios.write_file("order", order)
  run_command("--order order {options}", input: design else hamlet.utf8_lossy())
}

test "an order is timed, and each step that loses time is named" with scenarios {
  with_tool(() => {
    run = run_order(
      "# As a playtester played it.\nfarmer #2\nhouse\nstorehouse, 2 woodcutter\nstorehouse, watchtower\n"
    )
    expect run.exit_code == 0
    expect run.stdout == """
      This order takes 242 ticks at best. The fastest plan takes 184 ticks.

      tick  step           ready  waited  held up by             food  wood
         0  farmer #2         15                                   50    40
         0  house             20                                   50    10
        50  storehouse #1     75      50  wood                    135     0
        50  woodcutter #2     65                                   85     0
        65  woodcutter #3     80      15  hall busy                65    15
        85  storehouse #2    110      20  wood                    105     0
       202  watchtower       242     117  wood                    120     1
       242  goal met                  40  watchtower unfinished   200   121

      Ticks held up by: wood 187, watchtower unfinished 40, hall busy 15.
      Lost to full storage: 139 food.
      Ticks lost: 11 at step 1 (farmer), 20 at step 3 (storehouse), 2 at step 6 (storehouse), 25 at step 7 (watchtower).

      """
  })
}

test "an order is finished with added steps, which are marked" with scenarios {
  with_tool(() => {
    run = run_order("farmer, house, storehouse\n")
    expect run.exit_code == 0
    expect run.stdout == """
      This order takes 215 ticks at best. The fastest plan takes 184 ticks.

      tick  step             ready  waited  held up by             food  wood
         0  farmer #2           15                                   50    40
         0  house               20                                   50    10
        50  storehouse #1       75      50  wood                    135     0
        50  + woodcutter #2     65                                   85     0
        65  + woodcutter #3     80      15  hall busy                65    15
        80  + woodcutter #4     95      15  hall busy                45    45
        85  + storehouse #2    110       5  wood                     55     0
       175  + watchtower       215      90  wood                    120     0
       215  goal met                    40  watchtower unfinished   200   160

      Ticks held up by: wood 145, watchtower unfinished 40, hall busy 30.
      Lost to full storage: 35 food.
      Ticks lost: 11 at step 1 (farmer), 20 at step 3 (storehouse).

      """
  })
}

test "an order that's copied from a timeline keeps all of its steps" with scenarios {
  with_tool(() => {
    run = run_order("farmer #2, house, storehouse #1\n")
    expect run.stdout.starts_with("This order takes 215 ticks at best.")
    expect run == run_order("farmer, house, storehouse\n")
    expect run_order("""
      #1 opening, with a house
      farmer#7, house #2nd try: farmer
      storehouse #1 # 2 woodcutter
      #3 woodcutter
      2 woodcutter #3
      """)
      == run_order("farmer, house, storehouse, 2 woodcutter")
  })
}

test "a lone CR ends a line" with scenarios {
  with_tool(() => {
    run = run_order("# mine\rfarmer\rhouse\rstorehouse\r", hamlet.utf8_lossy().replace("\n", "\r"))
    expect run == run_order("farmer, house, storehouse\n")
    expect run_order("# mine\r\nfarmer\rhouse\nbarn\n") == CommandResult {
      exit_code: 2,
      stderr: "opening: in the order, line 4: expected a building or a worker, but found 'barn'\n",
    }
  })
}

test "needless steps are made too, and stay as listed" with scenarios {
  with_tool(() => {
    run = run_order(
      "flag, shed\n",
      """
        resource wood start 50 cap 100
        building mill start 1 limit 1 yields 2 wood
        building tower limit 1 time 30 cost 20 wood
        building shed limit 1 time 5 cost 10 wood
        building flag limit 1 time 2 cost 5 wood
        goal 1 tower, 1 shed
        """,
    )
    expect run.exit_code == 0
    expect run.stdout == """
      This order takes 30 ticks at best. The fastest plan takes 30 ticks.

      tick  step      ready  waited  held up by        wood
         0  flag          2                              45
         0  shed          5                              35
         0  + tower      30                              15
        30  goal met             30  tower unfinished    75

      Ticks held up by: tower unfinished 30.

      """
  })
}

test "steps are dropped once the goal is met" with scenarios {
  with_tool(() => {
    run = run_order(
      "flag, mine, statue\n",
      """
        resource gold start 4 cap 100
        building mine start 1 limit 2 time 5 cost 10 gold yields 2 gold
        building flag limit 1 time 2 cost 4 gold
        building statue limit 1 time 10 cost 40 gold
        goal 40 gold
        """,
    )
    expect run.exit_code == 0
    expect run.stdout == """
      This order takes 18 ticks at best. The fastest plan takes 16 ticks.

      tick  step      ready  waited  held up by  gold
         0  flag          2                         0
         5  mine #2      10       5  gold           0
        18  goal met             13  gold          42

      Ticks held up by: gold 18.
      Ticks lost: 2 at step 1 (flag).
      The goal is met before step 3 (statue).

      """
  })
}

test "a step that can't be made is named, with what it lacks" with scenarios {
  with_tool(() => {
    run = run_order("house, woodcutter, storehouse, watchtower\n")
    expect run.exit_code == 1
    expect run.stdout == "Step 4 (watchtower) can't be made. It's held up by: wood storage, wood.\n"
  })
}

test "the first step that leaves no way to the goal is named" with scenarios {
  with_tool(() => {
    run = run_order(
      "2 wall, flag\n",
      """
        resource stone start 50 cap 100
        building wall limit 2 time 5 cost 20 stone
        building flag limit 1 time 2
        building keep limit 1 time 20 cost 30 stone
        goal 1 keep
        """,
    )
    expect run.exit_code == 1
    expect run.stdout == "No plan meets the goal after step 2 (wall).\n"
  })
}

test "a plain dead end is settled, however much else could be bought"
    with Clock = FakeClock { step: 20 } {
  design = parse.design(
    next_age.utf8_lossy()
      .replace("cost 100 wood", "cost 100 wood, 60 gold")
      .replace("limit 14", "limit 40")
      .replace("limit 10  time 25", "limit 40  time 25")
      .replace("limit 8", "limit 20")
  )
  (order, step) = each(("mill", 1), ("farmer, house, mill, barracks, woodcutter", 3))
  (text, exit_code, _) = answer_order(design, parse.order(design, order), 5s, 2000)
  expect text == "No plan meets the goal after step {step} (mill).\n" and exit_code == 1
}

test "an order that can't be read exits with 2" with scenarios {
  with_tool(() => {
    expect run_order("house\n3 woodcutter\nwoodcutter\n") == CommandResult {
      exit_code: 2,
      stderr: "opening: in the order, line 3: too many of 'woodcutter': its limit of 4 leaves room for 3\n",
    }

    expect run_order("house, barracks\n") == CommandResult {
      exit_code: 2,
      stderr: "opening: in the order, line 1: expected a building or a worker, but found 'barracks'\n",
    }

    expect run_command("--order x hamlet")
      == CommandResult { exit_code: 2, stderr: "opening: \"x\": no such file or folder\n" }
    scenarios.write_file("x", [0xff])
    expect run_command("--order x hamlet")
      == CommandResult { exit_code: 2, stderr: "opening: in the order, the text isn't UTF-8\n" }
  })
}

test "an empty order is the fastest plan, with every step added" with scenarios {
  with_tool(() => {
    run = run_order("", "building hut limit 1 time 1200 goal 1 hut")
    expect run.exit_code == 0 and run.stdout == """
      This order takes 1,200 ticks at best. The fastest plan takes 1,200 ticks.

      tick  step      ready  waited  held up by
         0  + hut      1200
      1200  goal met           1200  hut unfinished

      Ticks held up by: hut unfinished 1200.

      """
    expect run_order("hut", "building hut limit 1 time 1 goal 1 hut").stdout
      .starts_with("This order takes 1 tick at best. The fastest plan takes 1 tick.\n")
  })
}

test "a dropped step is as if never listed, so added steps can take its place" with scenarios {
  with_tool(() => {
    run = run_order(
      "statue, mine",
      """
        resource gold start 10 cap 100
        building mine start 1 limit 2 time 5 cost 10 gold yields 1 gold
        building statue limit 1 time 10 cost 60 gold
        goal 60 gold
        """,
    )
    expect run.exit_code == 0 and run.stdout == """
      This order takes 33 ticks at best. The fastest plan takes 33 ticks.

      tick  step       ready  waited  held up by  gold
         0  + mine #2      5                         0
        33  goal met              33  gold          61

      Ticks held up by: gold 33.
      The goal is met before step 1 (statue).

      """
  })
}

test "with no plan, only the first reason that applies is given" with scenarios {
  with_tool(() => {
    slow = """
      resource wood cap 5
      building a limit 1 time 1
      building b limit 1 time 32767 needs 1 a
      """
    expect run_order("b", "{slow} goal 1 wood") == CommandResult {
      exit_code: 1,
      stdout: "No plan meets the goal:\n- the goal needs 1 wood, but there can never be any\n",
    }

    expect run_order("b", "{slow} goal 1 b", "--time-limit 0s") == CommandResult {
      exit_code: 1,
      stdout: "Step 1 (b) can't be made. It's held up by: a unfinished.\n",
    }

    run = run_order(each("", "a", "a, b"), "{slow} goal 1 b")
    expect run.exit_code == 1 and run.stdout == "No plan meets the goal within 32,767 ticks.\n"
  })
}

test "an order that meets the goal by itself gets a timeline with no time to search"
    with scenarios {
  with_tool(() => {
    run = run_order("house, 2 storehouse, watchtower, farmer", options: "--time-limit 0s")
    expect run.exit_code == 3
      and run.stdout.starts_with(
        "This order takes 500 ticks at best. Some branches weren't tried, so raise --time-limit to compare it.\n\ntick"
      )
    expect run.stdout.contains("500  goal met") and not run.stdout.contains("Ticks lost")
  })
}

test "an order whose own time isn't settled gets the usual headlines" with scenarios {
  with_tool(() => {
    untried = "Some branches weren't tried, so raise --time-limit to settle it.\n"
    unfinished = run_order("house", options: "--time-limit 0s")
    expect unfinished.exit_code == 3 and unfinished.stdout == "No plan was found. {untried}"

    run = run_order(
      "flag, keep",
      """
        resource gold start 10 cap 100
        building mine start 1 limit 2 time 5 cost 10 gold yields 1 gold
        building flag limit 1 time 1
        building keep limit 1 time 1 cost 99 gold
        goal 60 gold
        """,
      "--time-limit 0s",
    )
    expect run.exit_code == 3 and run.stdout.starts_with("Best plan found: 50 ticks. {untried}")
    expect run.stdout.ends_with("gold 50.\nThe goal is met before step 2 (keep).\n")
  })
}

test "one time limit covers all of an order's searches" with Clock = FakeClock { step: 1000 } {
  design = parse.design(hamlet.utf8_lossy())
  order = parse.order(design, "farmer, house, storehouse, 2 woodcutter, storehouse, watchtower")
  seconds = each(1, 30, 100, 200)
  (text, exit_code, _) = answer_order(design, order, Duration.from_seconds(seconds), 2000)
  expect exit_code == 3 and text.contains("raise --time-limit to compare it")
  expect 1 + seconds <= Clock.monotonic.calls.size <= 3 + seconds
}

fn hamlet_with_no_wood_cap() -> Text { hamlet.utf8_lossy().replace("cap 100", "") }

test "a resource needs no cap" with scenarios {
  with_tool(() => {
    run = run_command("", input: """
      resource minerals start 50
      building base start 1 limit 1
      worker gatherer start 2 limit 4 time 12 cost 50 minerals uses base yields 1 minerals
      building barracks limit 1 time 30 cost 400 minerals uses gatherer
      goal 1 barracks
      """)
    expect run.exit_code == 0 and run.stdout == """
      Fastest plan: 154 ticks. Every other branch was ruled out.

      tick  step         ready  waited  held up by           minerals
         0  gatherer #3     12                                      0
        21  gatherer #4     33      21  minerals                    1
       124  barracks       154     103  minerals                    1
       154  goal met                30  barracks unfinished       121

      Ticks held up by: minerals 124, barracks unfinished 30.

      """
  })
}

test "deleting a cap shows what the storage cost" with scenarios {
  with_tool(() => {
    run = run_command("", input: hamlet_with_no_wood_cap())
    expect run.exit_code == 0 and run.stdout == """
      Fastest plan: 163 ticks. Every other branch was ruled out.

      tick  step           ready  waited  held up by             food  wood
         0  woodcutter #2     15                                   50    40
         0  house             20                                   50    10
        20  woodcutter #3     35      20  housing                  20    35
        50  farmer #2         65      30  food                      0   110
        83  woodcutter #4     98      33  food                      1   209
       123  watchtower       163      40  food                      1     4
       163  goal met                  40  watchtower unfinished    81   164

      Ticks held up by: food 103, watchtower unfinished 40, housing 20.

      """
  })
}

test "only a resource with a cap is blamed on storage, or lost to it" with scenarios {
  with_tool(() => {
    run = run_command("", input: """
      resource wood cap 10
      resource gold
      building camp start 1 limit 1 yields 2 wood, 7 gold
      building shed limit 1 time 8 cost 6 wood stores 20 wood, 20 gold
      building keep limit 1 time 4 cost 24 wood, 60 gold
      goal 1 keep
      """)
    expect run.exit_code == 0 and run.stdout == """
      Fastest plan: 22 ticks. Every other branch was ruled out.

      tick  step      ready  waited  held up by          wood  gold
         3  shed         11       3  wood                   0    21
        18  keep         22      15  wood storage, wood     0    66
        22  goal met              4  keep unfinished        8    94

      Ticks held up by: wood 15, keep unfinished 4, wood storage 3.
      Lost to full storage: 6 wood.

      """
  })
}

test "a cap of 0 is still a cap" with scenarios {
  with_tool(() => {
    run = run_command("", input: """
      resource wood cap 0
      resource gold start 9
      building camp start 1 limit 1 yields 2 wood
      building shed limit 1 time 5 cost 9 gold stores 20 wood
      goal 20 wood
      """)
    expect run.exit_code == 0 and run.stdout == """
      Fastest plan: 15 ticks. Every other branch was ruled out.

      tick  step      ready  waited  held up by          wood  gold
         0  shed          5                                 0     0
        15  goal met             15  wood storage, wood    20     0

      Ticks held up by: wood 10, wood storage 5.
      Lost to full storage: 10 wood.

      """
  })
}

test "an order is timed as usual with no cap" with scenarios {
  with_tool(() => {
    run = run_order("woodcutter, house, woodcutter, storehouse\n", hamlet_with_no_wood_cap())
    expect run.exit_code == 0 and run.stdout == """
      This order takes 170 ticks at best. The fastest plan takes 163 ticks.

      tick  step             ready  waited  held up by             food  wood
         0  woodcutter #2       15                                   50    40
         0  house               20                                   50    10
        20  woodcutter #3       35      20  housing                  20    35
        33  storehouse #1       58      13  wood                     33     1
        50  + woodcutter #4     65      17  food                      0    50
       130  + watchtower       170      80  food                      0     5
       170  goal met                    40  watchtower unfinished    40   165

      Ticks held up by: food 97, watchtower unfinished 40, housing 20, wood 13.
      Ticks lost: 7 at step 4 (storehouse).

      """
  })
}

test "storage does nothing for a resource with no cap" with scenarios {
  with_tool(() => {
    run = run_command("", input: """
      resource gold start 2000
      building mine start 1 limit 2 time 3 cost 2000 gold yields 500 gold
      building vault start 1 limit 2 time 1 cost 1 gold stores 500 gold
      goal 12000 gold
      """)
    expect run.exit_code == 0 and run.stdout == """
      Fastest plan: 14 ticks. Every other branch was ruled out.

      tick  step      ready  waited  held up by   gold
         0  mine #2       3                          0
        14  goal met             14  gold        12500

      Ticks held up by: gold 14.

      """
  })
}

test "with no cap and no income, there's only what the village starts with" with scenarios {
  with_tool(() => {
    run = run_command("", input: """
      resource stone start 50
      building keep limit 1 time 5 cost 80 stone
      goal 1 keep
      """)
    expect run.exit_code == 1 and run.stdout == """
      No plan meets the goal:
      - the goal needs 1 keep, but there can never be any
      - keep needs 80 stone, but there can never be more than 50

      """
  })
}

test "a cap without a number is refused" with scenarios {
  with_tool(() => {
    run = run_command("", input: """
      resource wood start 5 cap
      building camp start 1 limit 1 yields 1 wood
      goal 9 wood
      """)
    expect run == CommandResult {
      exit_code: 2,
      stderr: "opening: line 2: expected a whole number from 0 to 32767, but found 'building'\n",
    }
  })
}

const hoard = """
  resource gold
  building mine start 1 limit 1 yields 10000 gold
  building hall limit 1 time 10
  building keep limit 3 time 1 cost 30000 gold needs 1 hall
  goal 3 keep
  """

test "a stock with no cap keeps more than a lane holds, and can spend it all" with scenarios {
  with_tool(() => {
    run = run_command("", input: hoard)
    expect run.exit_code == 0 and run.stdout == """
      Fastest plan: 11 ticks. Every other branch was ruled out.

      tick  step      ready  waited  held up by        gold
         0  hall         10                               0
        10  keep #1      11      10  hall unfinished  70000
        10  keep #2      11          hall unfinished  40000
        10  keep #3      11          hall unfinished  10000
        11  goal met              1  keep unfinished  20000

      Ticks held up by: hall unfinished 10, keep unfinished 1.

      """
  })
}

test "and so it does after an order's steps" with scenarios {
  with_tool(() => {
    run = run_order("hall, keep", hoard)
    expect run.exit_code == 0 and run.stdout == """
      This order takes 11 ticks at best. The fastest plan takes 11 ticks.

      tick  step       ready  waited  held up by        gold
         0  hall          10                               0
        10  keep #1       11      10  hall unfinished  70000
        10  + keep #2     11          hall unfinished  40000
        10  + keep #3     11          hall unfinished  10000
        11  goal met               1  keep unfinished  20000

      Ticks held up by: hall unfinished 10, keep unfinished 1.

      """
  })
}

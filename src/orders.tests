// What the command prints for a player's order.
import server/scenarios { CommandResult, run_command }
import ./main { hamlet, run_order, with_tool }

// Timing an order

test "an order is timed, and each step that loses time is named" with scenarios {
  with_tool(() => {
    run = run_order(
      "# As a playtester played it.\nfarmer #2\nhouse\nstorehouse, 2 woodcutter\nstorehouse, watchtower\n"
    )
    expect run.exit_code == 0
    expect run.stdout == """
      This order takes 242 ticks at best. The fastest plan takes 184 ticks.

      tick  step           ready  waited  held up by             food  wood
         0  farmer #2         15                                   50    40
         0  house             20                                   50    10
        50  storehouse #1     75      50  wood                    135     0
        50  woodcutter #2     65                                   85     0
        65  woodcutter #3     80      15  hall busy                65    15
        85  storehouse #2    110      20  wood                    105     0
       202  watchtower       242     117  wood                    120     1
       242  goal met                  40  watchtower unfinished   200   121

      Ticks held up by: wood 187, watchtower unfinished 40, hall busy 15.
      Lost to full storage: 139 food.
      Ticks lost: 11 at step 1 (farmer), 20 at step 3 (storehouse), 2 at step 6 (storehouse), 25 at step 7 (watchtower).

      """
  })
}

test "an order is finished with added steps, which are marked" with scenarios {
  with_tool(() => {
    run = run_order("farmer, house, storehouse\n")
    expect run.exit_code == 0
    expect run.stdout == """
      This order takes 215 ticks at best. The fastest plan takes 184 ticks.

      tick  step             ready  waited  held up by             food  wood
         0  farmer #2           15                                   50    40
         0  house               20                                   50    10
        50  storehouse #1       75      50  wood                    135     0
        50  + woodcutter #2     65                                   85     0
        65  + woodcutter #3     80      15  hall busy                65    15
        80  + woodcutter #4     95      15  hall busy                45    45
        85  + storehouse #2    110       5  wood                     55     0
       175  + watchtower       215      90  wood                    120     0
       215  goal met                    40  watchtower unfinished   200   160

      Ticks held up by: wood 145, watchtower unfinished 40, hall busy 30.
      Lost to full storage: 35 food.
      Ticks lost: 11 at step 1 (farmer), 20 at step 3 (storehouse).

      """
  })
}

test "an empty order is the fastest plan, with every step added" with scenarios {
  with_tool(() => {
    run = run_order("", "building hut limit 1 time 1200 goal 1 hut")
    expect run.exit_code == 0 and run.stdout == """
      This order takes 1,200 ticks at best. The fastest plan takes 1,200 ticks.

      tick  step      ready  waited  held up by
         0  + hut      1200
      1200  goal met           1200  hut unfinished

      Ticks held up by: hut unfinished 1200.

      """
    expect run_order("hut", "building hut limit 1 time 1 goal 1 hut").stdout
      .starts_with("This order takes 1 tick at best. The fastest plan takes 1 tick.\n")
  })
}

test "an empty order's added steps are paid for" with scenarios {
  with_tool(() => {
    run = run_order(
      "",
      """
        resource wood start 4
        building hut limit 1 time 1 cost 3 wood
        goal 1 hut
        """,
    )
    expect run.exit_code == 0 and run.stdout == """
      This order takes 1 tick at best. The fastest plan takes 1 tick.

      tick  step      ready  waited  held up by      wood
         0  + hut         1                             1
         1  goal met              1  hut unfinished     1

      Ticks held up by: hut unfinished 1.

      """
  })
}

test "needless steps are made too, and stay as listed" with scenarios {
  with_tool(() => {
    run = run_order(
      "flag, shed\n",
      """
        resource wood start 50 cap 100
        building mill start 1 limit 1 yields 2 wood
        building tower limit 1 time 30 cost 20 wood
        building shed limit 1 time 5 cost 10 wood
        building flag limit 1 time 2 cost 5 wood
        goal 1 tower, 1 shed
        """,
    )
    expect run.exit_code == 0
    expect run.stdout == """
      This order takes 30 ticks at best. The fastest plan takes 30 ticks.

      tick  step      ready  waited  held up by        wood
         0  flag          2                              45
         0  shed          5                              35
         0  + tower      30                              15
        30  goal met             30  tower unfinished    75

      Ticks held up by: tower unfinished 30.

      """
  })
}

test "steps are dropped once the goal is met" with scenarios {
  with_tool(() => {
    run = run_order(
      "flag, mine, statue\n",
      """
        resource gold start 4 cap 100
        building mine start 1 limit 2 time 5 cost 10 gold yields 2 gold
        building flag limit 1 time 2 cost 4 gold
        building statue limit 1 time 10 cost 40 gold
        goal 40 gold
        """,
    )
    expect run.exit_code == 0
    expect run.stdout == """
      This order takes 18 ticks at best. The fastest plan takes 16 ticks.

      tick  step      ready  waited  held up by  gold
         0  flag          2                         0
         5  mine #2      10       5  gold           0
        18  goal met             13  gold          42

      Ticks held up by: gold 18.
      Ticks lost: 2 at step 1 (flag).
      The goal is met before step 3 (statue).

      """
  })
}

test "a dropped step is as if never listed, so added steps can take its place" with scenarios {
  with_tool(() => {
    run = run_order(
      "statue, mine",
      """
        resource gold start 10 cap 100
        building mine start 1 limit 2 time 5 cost 10 gold yields 1 gold
        building statue limit 1 time 10 cost 60 gold
        goal 60 gold
        """,
    )
    expect run.exit_code == 0 and run.stdout == """
      This order takes 33 ticks at best. The fastest plan takes 33 ticks.

      tick  step       ready  waited  held up by  gold
         0  + mine #2      5                         0
        33  goal met              33  gold          61

      Ticks held up by: gold 33.
      The goal is met before step 1 (statue).

      """
  })
}

// Orders with no plan

test "a step that can't be made is named, with what it lacks" with scenarios {
  with_tool(() => {
    run = run_order("house, woodcutter, storehouse, watchtower\n")
    expect run.exit_code == 1
    expect run.stdout == "Step 4 (watchtower) can't be made. It's held up by: wood storage, wood.\n"
  })
}

test "the first step that leaves no way to the goal is named" with scenarios {
  with_tool(() => {
    run = run_order(
      "2 wall, flag\n",
      """
        resource stone start 50 cap 100
        building wall limit 2 time 5 cost 20 stone
        building flag limit 1 time 2
        building keep limit 1 time 20 cost 30 stone
        goal 1 keep
        """,
    )
    expect run.exit_code == 1
    expect run.stdout == "No plan meets the goal after step 2 (wall).\n"
  })
}

test "no step is blamed if the design never had a plan" with scenarios {
  with_tool(() => {
    run = run_order(
      "wall\n",
      """
        resource stone start 50
        building wall limit 1 time 5 cost 30 stone
        building keep limit 1 time 9 cost 30 stone
        goal 1 wall, 1 keep
        """,
    )
    expect run.exit_code == 1 and run.stdout == "No plan meets the goal within 32,767 ticks.\n"
  })
}

test "with no plan, only the first reason that applies is given" with scenarios {
  with_tool(() => {
    slow = """
      resource wood cap 5
      building a limit 1 time 1
      building b limit 1 time 32767 needs 1 a
      """
    expect run_order("b", "{slow} goal 1 wood") == CommandResult {
      exit_code: 1,
      stdout: "No plan meets the goal:\n- the goal needs 1 wood, but there can never be any\n",
    }

    expect run_order("b", "{slow} goal 1 b", "--time-limit 0s") == CommandResult {
      exit_code: 1,
      stdout: "Step 1 (b) can't be made. It's held up by: a unfinished.\n",
    }

    run = run_order(each("", "a", "a, b"), "{slow} goal 1 b")
    expect run.exit_code == 1 and run.stdout == "No plan meets the goal within 32,767 ticks.\n"
  })
}

// Reading an order

test "an order that's copied from a timeline keeps all of its steps" with scenarios {
  with_tool(() => {
    run = run_order("farmer #2, house, storehouse #1\n")
    expect run.stdout.starts_with("This order takes 215 ticks at best.")
    expect run == run_order("farmer, house, storehouse\n")
    expect run_order("""
      #1 opening, with a house
      farmer#7, house #2nd try: farmer
      storehouse #1 # 2 woodcutter
      #3 woodcutter
      2 woodcutter #3
      """)
      == run_order("farmer, house, storehouse, 2 woodcutter")
  })
}

test "a lone CR ends a line" with scenarios {
  with_tool(() => {
    run = run_order("# mine\rfarmer\rhouse\rstorehouse\r", hamlet.utf8_lossy().replace("\n", "\r"))
    expect run == run_order("farmer, house, storehouse\n")
    expect run_order("# mine\r\nfarmer\rhouse\nbarn\n") == CommandResult {
      exit_code: 2,
      stderr: "opening: in the order, line 4: expected a building or a worker, but found 'barn'\n",
    }
  })
}

test "an order that can't be read exits with 2" with scenarios {
  with_tool(() => {
    expect run_order("house\n3 woodcutter\nwoodcutter\n") == CommandResult {
      exit_code: 2,
      stderr: "opening: in the order, line 3: too many of 'woodcutter': its limit of 4 leaves room for 3\n",
    }

    expect run_order("house, barracks\n") == CommandResult {
      exit_code: 2,
      stderr: "opening: in the order, line 1: expected a building or a worker, but found 'barracks'\n",
    }

    expect run_command("--order x hamlet")
      == CommandResult { exit_code: 2, stderr: "opening: \"x\": no such file or folder\n" }
    scenarios.write_file("x", [0xff])
    expect run_command("--order x hamlet")
      == CommandResult { exit_code: 2, stderr: "opening: in the order, the text isn't UTF-8\n" }
  })
}

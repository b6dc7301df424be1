// What the command prints for a plan, and what it blames for each wait.
import server/scenarios { run_command }
import ./main { with_tool }

test "it prints the timeline, and what held up each step" with scenarios {
  with_tool(() => {
    run = run_command("hamlet")
    expect run.exit_code == 0
    expect run.stderr
      == "States examined: 114, of which 12 were beaten by another and 22 were too slow.\n"
    expect run.stdout == """
      Fastest plan: 184 ticks. Every other branch was ruled out.

      tick  step           ready  waited  held up by             food  wood
         0  woodcutter #2     15                                   50    40
         0  house             20                                   50    10
        20  woodcutter #3     35      20  housing                  20    35
        33  storehouse #1     58      13  wood                     33     1
        50  woodcutter #4     65      17  food                      0    50
        58  storehouse #2     83       8  builder busy              8    14
       144  watchtower       184      86  wood                     14     1
       184  goal met                  40  watchtower unfinished    54   161

      Ticks held up by: wood 99, watchtower unfinished 40, housing 20, food 17, builder busy 8.

      """
  })
}

test "a goal that's met from the start has one row, and no summary" with scenarios {
  with_tool(() => {
    run = run_command("", input: """
      resource wood start 5 cap 5
      building hall start 1 limit 2 time 3
      goal 5 wood, 1 hall
      """)
    expect run.exit_code == 0 and run.stdout == """
      Fastest plan: 0 ticks. Every other branch was ruled out.

      tick  step      ready  waited  held up by  wood
         0  goal met                                5


      """
  })
}

test "a plan can end on the last tick, and its design begin with a byte-order mark" with scenarios {
  with_tool(() => {
    run = run_command("", input: """
      \u{feff}goal 1 keep
      building keep limit 1 time 32760 needs 1 wall
      building wall limit 1 time 7
      """)
    expect run.exit_code == 0 and run.stdout == """
      Fastest plan: 32,767 ticks. Every other branch was ruled out.

       tick  step      ready  waited  held up by
          0  wall          7
          7  keep      32767       7  wall unfinished
      32767  goal met          32760  keep unfinished

      Ticks held up by: keep unfinished 32760, wall unfinished 7.

      """
  })
}

test "a step that shares its tick still shows what held it up" with scenarios {
  with_tool(() => {
    run = run_command("", input: """
      resource wood cap 99  resource stone cap 99
      building mill start 1 limit 1 yields 1 wood, 1 stone
      building hut  limit 1 time 1  cost 10 wood
      building keep limit 1 time 50 cost 10 stone
      goal 1 hut, 1 keep
      """)
    expect run.stdout == """
      Fastest plan: 60 ticks. Every other branch was ruled out.

      tick  step      ready  waited  held up by       wood  stone
        10  hut          11      10  wood                0     10
        10  keep         60          stone               0      0
        60  goal met             50  keep unfinished    50     50

      Ticks held up by: keep unfinished 50, wood 10, stone 10.

      """
  })
}

test "a wait for storage is blamed on storage" with scenarios {
  with_tool(() => {
    run = run_command("", input: """
      resource wood start 0 cap 100
      building mill start 1 limit 1 yields 10 wood
      building shed limit 1 time 500 stores 10 wood
      building keep limit 1 time 5 cost 110 wood
      goal 1 keep
      """)
    expect run.exit_code == 0 and run.stdout == """
      Fastest plan: 506 ticks. Every other branch was ruled out.

      tick  step      ready  waited  held up by          wood
         0  shed        500                                 0
       501  keep        506     501  wood storage, wood     0
       506  goal met              5  keep unfinished       50

      Ticks held up by: wood storage 490, wood 11, keep unfinished 5.
      Lost to full storage: 4900 wood.

      """
  })
}

test "the goal's wait is blamed on storage for each tick that it stood full" with scenarios {
  with_tool(() => {
    run = run_command("", input: """
      resource gold start 20 cap 20
      building mine start 1 limit 1 yields 2 gold
      building chest limit 1 time 6 stores 10 gold
      building vault limit 1 time 25 stores 30 gold
      goal 50 gold
      """)
    expect run.exit_code == 0 and run.stdout == """
      Fastest plan: 35 ticks. Every other branch was ruled out.

      tick  step      ready  waited  held up by          gold
         0  chest         6                                20
         0  vault        25                                20
        35  goal met             35  gold storage, gold    50

      Ticks held up by: gold storage 20, gold 15.
      Lost to full storage: 40 gold.

      """
  })
}

test "a full stock isn't blamed if the step didn't lack it" with scenarios {
  with_tool(() => {
    run = run_command("", input: """
      resource wood cap 10
      building mill start 1 limit 1 yields 5 wood
      building shed limit 1 time 8 stores 10 wood
      building hall limit 1 time 30
      building keep limit 1 time 4 cost 20 wood needs 1 hall
      goal 1 keep
      """)
    expect run.exit_code == 0 and run.stdout == """
      Fastest plan: 34 ticks. Every other branch was ruled out.

      tick  step      ready  waited  held up by       wood
         0  shed          8                              0
         0  hall         30                              0
        30  keep         34      30  hall unfinished     0
        34  goal met              4  keep unfinished    20

      Ticks held up by: hall unfinished 30, keep unfinished 4.
      Lost to full storage: 130 wood.

      """
  })
}

test "only the ticks since the step before count against storage" with scenarios {
  with_tool(() => {
    run = run_command("", input: """
      resource wood cap 10
      resource stone cap 99
      building mill start 1 limit 1 yields 5 wood, 1 stone
      building shed limit 1 time 20 stores 10 wood
      building wall limit 1 time 16 cost 12 stone
      building keep limit 1 time 6 cost 20 wood
      goal 1 keep, 1 wall
      """)
    expect run.exit_code == 0 and run.stdout == """
      Fastest plan: 28 ticks. Every other branch was ruled out.

      tick  step      ready  waited  held up by                        wood  stone
         0  shed         20                                               0      0
        12  wall         28      12  stone                               10      0
        22  keep         28      10  wood storage, wood                   0     10
        28  goal met              6  wall unfinished, keep unfinished    20     16

      Ticks held up by: stone 12, wood storage 8, wall unfinished 6, keep unfinished 6, wood 2.
      Lost to full storage: 100 wood.

      """
  })
}

test "steps on one tick each name the storage, which counts once" with scenarios {
  with_tool(() => {
    run = run_command("", input: """
      resource wood cap 10
      resource stone cap 99
      building mill start 1 limit 1 yields 40 wood, 1 stone
      building shed limit 1 time 9 stores 40 wood
      building gate limit 1 time 7 cost 20 wood
      building keep limit 1 time 7 cost 30 wood, 10 stone
      goal 1 gate, 1 keep
      """)
    expect run.exit_code == 0 and run.stdout == """
      Fastest plan: 17 ticks. Every other branch was ruled out.

      tick  step      ready  waited  held up by                        wood  stone
         0  shed          9                                               0      0
        10  gate         17      10  wood storage, wood                  30     10
        10  keep         17          wood storage, wood, stone            0      0
        17  goal met              7  gate unfinished, keep unfinished    50      7

      Ticks held up by: stone 10, wood storage 8, gate unfinished 7, keep unfinished 7, wood 2.
      Lost to full storage: 580 wood.

      """
  })
}

test "what's lost to full storage is reported" with scenarios {
  with_tool(() => {
    run = run_command("", input: """
      resource wood cap 10
      building mill start 1 limit 1 yields 9 wood
      building shed limit 1 time 5 stores 5 wood
      goal 12 wood
      """)
    expect run.stdout.contains(
      "Ticks held up by: wood storage 3, wood 3.\nLost to full storage: 39 wood.\n"
    )
  })
}

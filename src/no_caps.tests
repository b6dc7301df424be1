// What the command prints for a design in which a resource has no cap.
import server/scenarios { run_command }
import ./main { hamlet, run_order, with_tool }

fn hamlet_with_no_wood_cap() -> Text { hamlet.utf8_lossy().replace("cap 100", "") }

test "a resource needs no cap" with scenarios {
  with_tool(() => {
    run = run_command("", input: """
      resource minerals start 50
      building base start 1 limit 1
      worker gatherer start 2 limit 4 time 12 cost 50 minerals uses base yields 1 minerals
      building barracks limit 1 time 30 cost 400 minerals uses gatherer
      goal 1 barracks
      """)
    expect run.exit_code == 0 and run.stdout == """
      Fastest plan: 154 ticks. Every other branch was ruled out.

      tick  step         ready  waited  held up by           minerals
         0  gatherer #3     12                                      0
        21  gatherer #4     33      21  minerals                    1
       124  barracks       154     103  minerals                    1
       154  goal met                30  barracks unfinished       121

      Ticks held up by: minerals 124, barracks unfinished 30.

      """
  })
}

test "deleting a cap shows what the storage cost" with scenarios {
  with_tool(() => {
    run = run_command("", input: hamlet_with_no_wood_cap())
    expect run.exit_code == 0 and run.stdout == """
      Fastest plan: 163 ticks. Every other branch was ruled out.

      tick  step           ready  waited  held up by             food  wood
         0  woodcutter #2     15                                   50    40
         0  house             20                                   50    10
        20  woodcutter #3     35      20  housing                  20    35
        50  farmer #2         65      30  food                      0   110
        83  woodcutter #4     98      33  food                      1   209
       123  watchtower       163      40  food                      1     4
       163  goal met                  40  watchtower unfinished    81   164

      Ticks held up by: food 103, watchtower unfinished 40, housing 20.

      """
  })
}

test "an order is timed as usual with no cap" with scenarios {
  with_tool(() => {
    run = run_order("woodcutter, house, woodcutter, storehouse\n", hamlet_with_no_wood_cap())
    expect run.exit_code == 0 and run.stdout == """
      This order takes 170 ticks at best. The fastest plan takes 163 ticks.

      tick  step             ready  waited  held up by             food  wood
         0  woodcutter #2       15                                   50    40
         0  house               20                                   50    10
        20  woodcutter #3       35      20  housing                  20    35
        33  storehouse #1       58      13  wood                     33     1
        50  + woodcutter #4     65      17  food                      0    50
       130  + watchtower       170      80  food                      0     5
       170  goal met                    40  watchtower unfinished    40   165

      Ticks held up by: food 97, watchtower unfinished 40, housing 20, wood 13.
      Ticks lost: 7 at step 4 (storehouse).

      """
  })
}

test "only a resource with a cap is blamed on storage, or lost to it" with scenarios {
  with_tool(() => {
    run = run_command("", input: """
      resource wood cap 10
      resource gold
      building camp start 1 limit 1 yields 2 wood, 7 gold
      building shed limit 1 time 8 cost 6 wood stores 20 wood, 20 gold
      building keep limit 1 time 4 cost 24 wood, 60 gold
      goal 1 keep
      """)
    expect run.exit_code == 0 and run.stdout == """
      Fastest plan: 22 ticks. Every other branch was ruled out.

      tick  step      ready  waited  held up by          wood  gold
         3  shed         11       3  wood                   0    21
        18  keep         22      15  wood storage, wood     0    66
        22  goal met              4  keep unfinished        8    94

      Ticks held up by: wood 15, keep unfinished 4, wood storage 3.
      Lost to full storage: 6 wood.

      """
  })
}

test "a cap of 0 is still a cap" with scenarios {
  with_tool(() => {
    run = run_command("", input: """
      resource wood cap 0
      resource gold start 9
      building camp start 1 limit 1 yields 2 wood
      building shed limit 1 time 5 cost 9 gold stores 20 wood
      goal 20 wood
      """)
    expect run.exit_code == 0 and run.stdout == """
      Fastest plan: 15 ticks. Every other branch was ruled out.

      tick  step      ready  waited  held up by          wood  gold
         0  shed          5                                 0     0
        15  goal met             15  wood storage, wood    20     0

      Ticks held up by: wood 10, wood storage 5.
      Lost to full storage: 10 wood.

      """
  })
}

test "storage does nothing for a resource with no cap" with scenarios {
  with_tool(() => {
    run = run_command("", input: """
      resource gold start 2000
      building mine start 1 limit 2 time 3 cost 2000 gold yields 500 gold
      building vault start 1 limit 2 time 1 cost 1 gold stores 500 gold
      goal 12000 gold
      """)
    expect run.exit_code == 0 and run.stdout == """
      Fastest plan: 14 ticks. Every other branch was ruled out.

      tick  step      ready  waited  held up by   gold
         0  mine #2       3                          0
        14  goal met             14  gold        12500

      Ticks held up by: gold 14.

      """
  })
}

test "with no cap and no income, there's only what the village starts with" with scenarios {
  with_tool(() => {
    run = run_command("", input: """
      resource stone start 50
      building keep limit 1 time 5 cost 80 stone
      goal 1 keep
      """)
    expect run.exit_code == 1 and run.stdout == """
      No plan meets the goal:
      - the goal needs 1 keep, but there can never be any
      - keep needs 80 stone, but there can never be more than 50

      """
  })
}

const hoard = """
  resource gold
  building mine start 1 limit 1 yields 10000 gold
  building hall limit 1 time 10
  building keep limit 3 time 1 cost 30000 gold needs 1 hall
  goal 3 keep
  """

test "a stock with no cap keeps more than a lane holds, and can spend it all" with scenarios {
  with_tool(() => {
    run = run_command("", input: hoard)
    expect run.exit_code == 0 and run.stdout == """
      Fastest plan: 11 ticks. Every other branch was ruled out.

      tick  step      ready  waited  held up by        gold
         0  hall         10                               0
        10  keep #1      11      10  hall unfinished  70000
        10  keep #2      11          hall unfinished  40000
        10  keep #3      11          hall unfinished  10000
        11  goal met              1  keep unfinished  20000

      Ticks held up by: hall unfinished 10, keep unfinished 1.

      """
  })
}

test "a stock with no cap keeps more than a lane holds through an order's steps" with scenarios {
  with_tool(() => {
    run = run_order("hall, keep", hoard)
    expect run.exit_code == 0 and run.stdout == """
      This order takes 11 ticks at best. The fastest plan takes 11 ticks.

      tick  step       ready  waited  held up by        gold
         0  hall          10                               0
        10  keep #1       11      10  hall unfinished  70000
        10  + keep #2     11          hall unfinished  40000
        10  + keep #3     11          hall unfinished  10000
        11  goal met               1  keep unfinished  20000

      Ticks held up by: hall unfinished 10, keep unfinished 1.

      """
  })
}

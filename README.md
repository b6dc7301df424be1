# opening
`opening` finds the fastest build order for a village-building game, so that a designer can know it before the players do. You write a *design*, which lists the resources, buildings, workers and a goal. The program prints a timeline of the quickest way to that goal, and shows what held up each step. It can also time a player's own order, and show which of its steps lose time.

## Finding the fastest plan
From this folder, build the program and give it a design:

    stet build -o tmp/opening
    tmp/opening designs/hamlet.txt

This is that design:
```text
# A small opening: raise a watchtower.
resource food   start 100  cap 200
resource wood   start 40   cap 100

building hall       start 1  limit 1  houses 4
worker builder      start 1  limit 1
worker farmer       start 1  limit 3  time 15  cost 50 food  uses hall  yields 1 food
worker woodcutter   start 1  limit 4  time 15  cost 50 food  uses hall  yields 1 wood
building house      limit 1  time 20  cost 30 wood   uses builder  houses 4
building storehouse limit 2  time 25  cost 60 wood   uses builder  stores 150 wood
building watchtower limit 1  time 40  cost 350 wood, 80 food  uses builder

goal 1 watchtower
```
The program prints this plan for it:
```text
Fastest plan: 184 ticks. Every other branch was ruled out.

tick  step           ready  waited  held up by             food  wood
   0  woodcutter #2     15                                   50    40
   0  house             20                                   50    10
  20  woodcutter #3     35      20  housing                  20    35
  33  storehouse #1     58      13  wood                     33     1
  50  woodcutter #4     65      17  food                      0    50
  58  storehouse #2     83       8  builder busy              8    14
 144  watchtower       184      86  wood                     14     1
 184  goal met                  40  watchtower unfinished    54   161

Ticks held up by: wood 99, watchtower unfinished 40, housing 20, food 17, builder busy 8.
```
Time is counted in *ticks*. Each row is a purchase, with the tick on which it's made, the tick on which it's ready, and how long it waited after the step before. The last columns are the stocks that it leaves.

A wait is blamed on what was still missing on its last tick. If that's a resource whose stock stood full during the wait, the row says "wood storage, wood". The summary then counts those ticks against the storage, and only the rest against the resource.

The folder designs/ also has four full openings, with 8 to 14 kinds of building and worker. Each takes under a tenth of a second on four cores. If you name no design, the program reads one from standard input.

## Writing a design
A design is made of the declarations below, in any order. Line breaks and commas are only for the eye, and `#` begins a comment. LF, CR LF and a lone CR each end one line. Numbers are whole, so scale your amounts or your tick to suit.

| Write | Meaning |
|-|-|
| `resource wood start 40 cap 100` | A stock. Income above its storage is lost, even with `cap 0`. |
| `resource gold start 100`, `resource gold` | A stock with no cap, which keeps all that's gathered. Its storage is never blamed for anything. One design can have both sorts. |
| `building NAME`, `worker NAME` | A kind of thing to buy, followed by any of the next rows. |
| `limit 4` | The most there can be, counting those at the start. It's required. |
| `start 1` | How many are finished at tick 0. |
| `cost 50 food, 20 wood` | It's paid when the job begins. |
| `time 15` | Ticks until it's finished. It's required if any can be bought. |
| `needs 1 mill, 2 farm` | These have to be finished before it begins. |
| `uses hall` | One finished hall is busy for the whole job. A busy one still yields. |
| `yields 1 wood` | Income on each tick after it's finished. |
| `stores 150 wood` | Storage that's added to the cap once it's finished. It does nothing for a resource with no cap. |
| `houses 4` | Room for workers once it's finished. If nothing has `houses`, workers need none. |
| `goal 1 keep, 200 gold` | What has to be finished and in stock at the same time. |

A design can have 7 resources, 32 kinds and 127 of each kind. Amounts and a plan's length go up to 32,767. So do total storage, income and housing, and a design whose totals could pass that is refused. A stock with no cap can grow larger, and all of it can be spent.

To see how much time a storage costs, delete its cap and run the design again. With no cap on wood, the hamlet takes 163 ticks instead of 184:

    sed 's/cap 100//' designs/hamlet.txt | tmp/opening

## Timing an order
An *order* is a file that lists a player's purchases by name. The program makes each step on the first tick that the rules allow, no sooner than the step before, even if it's needless. It then finishes the order as fast as possible, and marks the steps that it adds with "+". This times the order `farmer, house, storehouse`:

    tmp/opening --order designs/hamlet_order.txt designs/hamlet.txt

```text
This order takes 215 ticks at best. The fastest plan takes 184 ticks.

tick  step             ready  waited  held up by             food  wood
   0  farmer #2           15                                   50    40
   0  house               20                                   50    10
  50  storehouse #1       75      50  wood                    135     0
  50  + woodcutter #2     65                                   85     0
  65  + woodcutter #3     80      15  hall busy                65    15
  80  + woodcutter #4     95      15  hall busy                45    45
  85  + storehouse #2    110       5  wood                     55     0
 175  + watchtower       215      90  wood                    120     0
 215  goal met                    40  watchtower unfinished   200   160

Ticks held up by: wood 145, watchtower unfinished 40, hall busy 30.
Lost to full storage: 35 food.
Ticks lost: 11 at step 1 (farmer), 20 at step 3 (storehouse).
```
A step's loss is the best time for the order up to that step, less the best time up to the step before. If the goal is met before a step is made, even on its own tick, that step and the later ones are dropped, and a last line says "The goal is met before step 9 (mill)."

A name can have a count, so `house, 2 farmer, mill` is steps 1 to 4. Line breaks, commas and comments are as in a design, and the file may be empty. The program refuses an unknown name, a count that's 0 or has no name, and more of a kind than its limit leaves room for.

Steps can keep the labels that a timeline gives them, as in `farmer #2, house, storehouse #1`. In an order, `#` and digits are a label if they follow a name on the same line, with nothing or only blanks between, and end at a blank, a comma or the line's end. A label is skipped, and the line goes on. Its number isn't a count, and isn't checked. Any other `#` begins a comment, as in `house #2nd try`, `house # 2`, a line that begins `#1`, or anywhere in a design.

If there's no plan, the program prints the first of these that applies:
1. The plain reasons that rule out the goal.
2. "Step 4 (keep) can't be made. It's held up by: wood storage, wood." That step is still waiting on tick 32,767.
3. That the design has no plan at all.
4. "No plan meets the goal after step 2 (wall)." That's the first step that leaves no way to the goal. If it leaves too little of a resource with no income to pay for the goal or for a way to gather more, that's normally seen at once. It can still take a full search if the answer turns on which of over a thousand mixes of housing, storage and gatherers is bought first.

## Limits and exit codes
A search is *settled* once it has ruled out every faster plan. The work grows very fast with the number of choices, so keep each kind's `limit` low. One long job can keep a search from settling too, since so much else can be bought while it runs.

A run stops after a minute, or if it would need more than 2000 MB of memory. It then prints the best plan so far, and names the limit to raise. **An unsettled plan may be far from the fastest,** and nothing says how far. This allows five minutes and 8000 MB:

    tmp/opening --time-limit 5m --memory-limit 8000 designs/castle.txt

If an option is given more than once, the last one counts. That goes for `--order` too.

A run passes its time limit by at most a tenth, or half a second if that's more. The memory limit is in whole megabytes, and is at least 100. A run never passes it by more than a quarter. It may stop short of it, but not if it fits in half. Neither limit covers reading a file, which is read whole, whatever its size.

With `--order`, the limits cover the whole run, which may take a search for each step. If either cuts it short, no losses are given. The first line then gives the order's own time if that's settled, and otherwise the best plan found that begins with the order. An order that meets the goal with nothing added always gets a timeline.

| Exit code | Meaning |
|-|-|
| 0 | The plan is the fastest, or with `--order`, both times and every loss are settled. |
| 1 | No plan meets the goal, or with `--order`, none that begins with the order. |
| 2 | The design, the order or the command line is wrong, or the output was lost. |
| 3 | The time limit or the memory limit was reached, with branches still untried. |
| 101 | One of the program's checks on itself failed, so it panicked and printed no plan. |
| 102 | The machine ran out of memory below `--memory-limit`, unless the system killed the program first. |

A search also writes a line such as "States examined: 114, of which 12 were beaten by another and 22 were too slow." to standard error. If that can't be written, the exit code stays the same.

## How sure it is
**You can rely on a printed plan being playable.** Before it's printed, a separate *referee* replays it a tick at a time, and the program panics if it breaks a rule. So each plan is checked on every run, and these things are proved:
- The referee accepts exactly the plans that the rules allow. No such plan spends what it doesn't have, or uses what's unfinished or busy.
- The referee's stocks are the true ones, and a stock with no cap loses nothing.
- It blames each step on exactly what was missing on the tick before. It blames a missing resource's storage for exactly the ticks on which that stock stood full.
- Each step of an order is made on the first tick that allows it. It's only dropped if the goal is already met, and only stuck if it's still waiting on tick 32,767.

It's also proved that a goal has no plan if it's refused for a plain reason, such as too little storage, or at once because too little is left of a resource that isn't coming in.

**"Fastest" is only partly proved.** The search divides all the plans that could be faster into groups, and then looks through each group, with shortcuts. It's proved that if there is a faster plan, some group has one, and that the program only says "Fastest" once it has come to the end of every group. **That the shortcuts never miss a plan is only tested.** Before it calls a plan fastest, the program also checks that most of them would let that plan through, which can expose a faulty one, but can't show that there's none.

"At best", each loss, and a search's "No plan meets" are proved just as far, and have the same gap. "No plan meets" has no plan to try the shortcuts on. It's proved that the losses add up to the difference between the two times, and that a search only leads to exit code 0 or 1 if it has come to its end.

**A full stock never spills into another.** The search packs its stocks side by side. It's proved that gathering and paying change each by just the right amount, and that a purchase passes exactly when there's enough of everything. Other sums, such as total income, are checked on every call. How the search puts those operations together is partly proved, but that its stocks then match the rules is only tested.

**The rest is only tested.**
- Times, losses and dead ends are compared with two slow, simple searches, on generated designs and orders. Neither shares code with the real search. Larger designs are played at random, and no shortcut may rule out what was played.
- Reading a design or an order is tested. So is most of the printing, such as the table, its totals and the reasons for no plan.
- Other tests cover keeping to both limits, leaving out needless steps, seeing dead ends quickly, and that a search ends and finds a plan at all. On some designs that are too large to settle, its plan has to be as fast as the obvious order.

## Working on the program
`stet prove` checks the proofs, which are about runs that don't panic, and `stet prove --list-claims` lists exactly what they say. `stet test --scripts` runs the tests. NOTES.md has the rules that a change has to keep.

The scripts in slow/ draw designs to try the time limit and unsettled plans on. They take minutes and need the cores to themselves, so run them by hand, as in `PROGRAM=tmp/opening slow/time_limit.sh`.

| In src/ | What it has |
|-|-|
| word, stocks, counts | Lanes with guard bits, so that one subtraction a word tests a purchase |
| surplus | What a stock with no cap holds beyond its lane, if a plan could use that much |
| design, parse, rules | The design, in plain numbers and then packed |
| village | Jumping ahead to the next affordable purchase |
| search, trial | Asking whether any plan meets a deadline, until none beats the best |
| draft, annealing | Making a plan from any list of wishes, and improving the best one by random changes, by turns with the sweeps |
| comparison | Searching from parts of an order, to find the steps that lose time |
| quotas, agenda | When each purchase can be made under a deadline, split by when workplaces are built. Each agenda is one of the groups above. |
| course | Easier rules that are tried first, with the goal's own purchases on their last tick |
| sweep, layer, layer_part | Going through the orders of purchases, on all cores |
| states, snapshots, tally | What a layer stores, and how much work it took |
| limits | The port that says when to stop, and the failure that then ends a search |
| budget, stint | Counting what a layer stores against the memory that's left, and pausing its work so that the clock can be read |
| front | Dropping states that another beats in every respect |
| outlook, obstacles, dead_end | Ruling out what can't be paid for in time, can't be done at all, or can't be done with what an order leaves |
| referee, report | Playing an order or replaying a plan a tick at a time, and printing it |
| checks, audit | Checking the plan that a search found, and trying its shortcuts on that plan |
| rulebook, timetable, *_proofs | The rules of the game as the claims state them, and what follows from them. None of this is run. |

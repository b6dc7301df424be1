# opening
Finds the fastest build order for a village-building game. You list the resources, buildings, workers and a goal. It prints a timeline, and what held up each step. It can also time a player's own order, and show which of its steps lose time.

    stet build -o tmp/opening
    tmp/opening designs/hamlet.txt
    tmp/opening --time-limit 5m --memory-limit 8000 designs/castle.txt
    tmp/opening --order order.txt designs/hamlet.txt

This is designs/hamlet.txt, and what it prints. The last columns are the stocks left after each step. A wait is blamed on what was missing on its last tick. If that's a resource whose stock stood full during the wait, the row says "wood storage, wood", and the summary counts those ticks against the storage and only the rest against the resource.
```text
# A small opening: raise a watchtower.
resource food   start 100  cap 200
resource wood   start 40   cap 100

building hall       start 1  limit 1  houses 4
worker builder      start 1  limit 1
worker farmer       start 1  limit 3  time 15  cost 50 food  uses hall  yields 1 food
worker woodcutter   start 1  limit 4  time 15  cost 50 food  uses hall  yields 1 wood
building house      limit 1  time 20  cost 30 wood   uses builder  houses 4
building storehouse limit 2  time 25  cost 60 wood   uses builder  stores 150 wood
building watchtower limit 1  time 40  cost 350 wood, 80 food  uses builder

goal 1 watchtower
```
```text
Fastest plan: 184 ticks. Every other branch was ruled out.

tick  step           ready  waited  held up by             food  wood
   0  woodcutter #2     15                                   50    40
   0  house             20                                   50    10
  20  woodcutter #3     35      20  housing                  20    35
  33  storehouse #1     58      13  wood                     33     1
  50  woodcutter #4     65      17  food                      0    50
  58  storehouse #2     83       8  builder busy              8    14
 144  watchtower       184      86  wood                     14     1
 184  goal met                  40  watchtower unfinished    54   161

Ticks held up by: wood 99, watchtower unfinished 40, housing 20, food 17, builder busy 8.
```
A search also writes a line such as "States examined: 114, of which 12 were beaten by another and 22 were too slow." to standard error. If that can't be written, the exit code stays the same.

designs/ also has four full openings, of 8 to 14 kinds. Each is settled in under a tenth of a second on four cores, and in under 5 MB. The work grows very fast with the number of choices, so keep the limits low. One long job can keep a search from settling too, since so much else can be bought while it runs.

After a minute, or `--time-limit`, it prints the best plan so far and says that it isn't settled. **An unsettled plan may be far from the fastest,** and nothing says how far. Apart from reading its files, a run passes its time limit by at most a tenth, or half a second if that's more.

It also stops with the best plan so far if it would need more than 2000 MB of memory, or `--memory-limit`, which is in whole megabytes and at least 100. The headline names the limit to raise. A search may stop short of its memory limit, but not if it fits in half of it, and it never passes the limit by more than a quarter. The memory limit doesn't cover reading a file, which is read whole, whatever its size.

| Exit code | Meaning |
|-|-|
| 0 | The plan is the fastest, or with `--order`, both times and every loss are settled. |
| 1 | No plan meets the goal, or with `--order`, none that begins with the order. |
| 2 | The design, the order or the command line is wrong, or the output was lost. |
| 3 | The time limit or the memory limit was reached, with branches still untried. |
| 101 | One of the program's checks on itself failed, so it panicked and printed no plan. |
| 102 | The machine ran out of memory below `--memory-limit`, unless the system killed the program first. |

## Writing a design
Line breaks and commas are only for the eye, `#` begins a comment, and the order doesn't matter. LF, CR LF and a lone CR each end one line. Numbers are whole, so scale your amounts or your tick to suit.

| Write | Meaning |
|-|-|
| `resource wood start 40 cap 100` | A stock. Income above its storage is lost, even with `cap 0`. |
| `resource gold start 100`, `resource gold` | A stock with no cap, which keeps all that's gathered. Its storage is never blamed for anything. One design can have both sorts. |
| `building NAME`, `worker NAME` | A kind of thing to buy, followed by any of the next rows. |
| `limit 4` | The most there can be, counting those at the start. It's required. |
| `start 1` | How many are finished at tick 0. |
| `cost 50 food, 20 wood` | It's paid when the job begins. |
| `time 15` | Ticks until it's finished. It's required if any can be bought. |
| `needs 1 mill, 2 farm` | These have to be finished before it begins. |
| `uses hall` | One finished hall is busy for the whole job. A busy one still yields. |
| `yields 1 wood` | Income on each tick after it's finished. |
| `stores 150 wood` | Storage that's added to the cap once it's finished. It does nothing for a resource with no cap. |
| `houses 4` | Room for workers once it's finished. If nothing has `houses`, workers need none. |
| `goal 1 keep, 200 gold` | What has to be finished and in stock at the same time. |

A design can have 7 resources, 32 kinds and 127 of each kind. Amounts, a plan's length, and total storage, income and housing go up to 32,767, and a design whose totals could pass that is refused. A stock with no cap can grow past that, and all of it can be spent.

To see how much time a storage costs, delete its cap and run the design again. With no cap on wood, the hamlet takes 163 ticks instead of 184.

## Timing an order
`--order FILE` reads purchases by name, each with an optional count, so `house, 2 farmer, mill` is steps 1 to 4. Line breaks, commas and comments are as in a design, and the file may be empty. An unknown name, a count that's 0 or has no name, or more of a kind than its limit leaves room for is refused.

Steps can keep the labels that a timeline gives them, as in `farmer #2, house, storehouse #1`. In an order, `#` and digits are a label if they follow a name on the same line, with nothing or only blanks between, and end at a blank, a comma or the line's end. A label is skipped, and the line goes on. Its number isn't a count, and isn't checked. Any other `#` begins a comment, as in `house #2nd try`, `house # 2`, a line that begins `#1`, or anywhere in a design.

Each step is made on the first tick that the rules allow, no sooner than the step before, even if it's needless. The program then finishes the order as fast as possible, and marks the steps that it adds with "+". For the hamlet, `farmer, house, storehouse` gives:
```text
This order takes 215 ticks at best. The fastest plan takes 184 ticks.

tick  step             ready  waited  held up by             food  wood
   0  farmer #2           15                                   50    40
   0  house               20                                   50    10
  50  storehouse #1       75      50  wood                    135     0
  50  + woodcutter #2     65                                   85     0
  65  + woodcutter #3     80      15  hall busy                65    15
  80  + woodcutter #4     95      15  hall busy                45    45
  85  + storehouse #2    110       5  wood                     55     0
 175  + watchtower       215      90  wood                    120     0
 215  goal met                    40  watchtower unfinished   200   160

Ticks held up by: wood 145, watchtower unfinished 40, hall busy 30.
Lost to full storage: 35 food.
Ticks lost: 11 at step 1 (farmer), 20 at step 3 (storehouse).
```
A step's loss is the best time for the order up to that step, less the best time up to the step before. If the goal is met before a step is made, even on its own tick, that step and the later ones are dropped, and a last line says "The goal is met before step 9 (mill)."

With no plan, it prints the first of these that applies:
1. The plain reasons that rule out the goal.
2. "Step 4 (keep) can't be made. It's held up by: wood storage, wood." That step is still waiting on tick 32,767.
3. That the design has no plan at all.
4. "No plan meets the goal after step 2 (wall)." That's the first step that leaves no way to the goal. If it leaves too little of a resource with no income to pay for the goal or for a way to gather more, that's normally seen at once. It can still take a full search if the answer turns on which of over a thousand mixes of housing, storage and gatherers is bought first.

The time and memory limits cover the whole run, which may take a search for each step. If either cuts it short, no losses are given. The headline then gives the order's own time if that's settled, and otherwise the best plan found that begins with the order. An order that meets the goal with nothing added always gets a timeline. Of 1,600 random whole orders for the full openings, the slowest took under 3 seconds on four cores.

## How it works
| In src/ | What it has |
|-|-|
| word, stocks, counts | Lanes with guard bits, so that one subtraction a word tests a purchase |
| surplus | What a stock with no cap holds beyond its lane, if a plan could use that much |
| design, parse, rules | The design, in plain numbers and then packed |
| village | Jumping ahead to the next affordable purchase |
| search, trial | Asking whether any plan meets a deadline, until none beats the best |
| draft, annealing | Making a plan from any list of wishes, and improving the best one by random changes, by turns with the sweeps |
| comparison | Searching from parts of an order, to find the steps that lose time |
| quotas, agenda | When each purchase can be made under a deadline, split by when workplaces are built |
| course | Easier rules that are tried first, with the goal's own purchases on their last tick |
| sweep, layer | Going through the orders of purchases, on all cores |
| budget, stint | Counting what a layer stores against the memory that's left, and pausing its work so that the clock can be read |
| front | Dropping states that another beats in every respect |
| outlook, obstacles, dead_end | Ruling out what can't be paid for in time, can't be done at all, or can't be done with what an order leaves |
| referee, report | Playing an order or replaying a plan a tick at a time, and printing it |
| audit | Trying the search's shortcuts on the plan that it found |
| rulebook, timetable, *_proofs | The rules of the game as the claims state them, and what follows from them. None of this is run. |

## How sure it is
**"Fastest" is only partly proved.** To rule out a deadline, the search divides the possible plans into *agendas*, which give each purchase a span of ticks. A *sweep* then goes through the orders of purchases that an agenda allows. It's proved that no agenda is skipped. That a sweep finds a plan whenever its agenda has one is only tested. That rests on buying as early as possible, on which purchases it offers next, on the easier rules, on the bounds in outlook and on dropping beaten states, where only the comparison of running jobs is proved. "At best", each loss and a search's "No plan meets" have the same gap.

**Reading and most printing are only tested.** The proofs begin once the design and the order have been read, and are about runs that don't panic. They end at the figures behind the output, apart from the headlines named below. So they don't cover the table's text, the totals of waits and of what's lost to full storage, the wording and numbers of the reasons for no plan, or the time and the limit named in the headline of a run that's cut short.

**Proved**

A *legal* plan is one that src/rulebook.stet allows. With `--order`, it also has to begin with the listed steps, on their ticks.

Of plans and timelines:
- A legal plan never pays more than it started with and has gathered, and never has more jobs at a workplace than it has finished workplaces.
- The referee accepts exactly the legal plans, and gives the true stocks after each step.
- It blames each step on exactly what was missing on the tick before. It blames a missing resource's storage exactly when that stock stood full during the wait, and counts those ticks correctly.
- In a timeline, a stock with no cap is all that it started with and has gathered, less what has been paid. No step is blamed on its storage.

Of verdicts:
- If a goal is refused for a plain reason, such as too little storage, no legal plan meets it.
- If a legal plan meets a deadline, one of that deadline's agendas has a plan that does.
- If a search ends at once because too little is left of a resource with no income, no legal plan meets the goal. That every such dead end is seen is only tested.
- Any other search for the fastest plan only counts as *complete* once it has swept every agenda for finishing a tick sooner, or for finishing at all if it found no plan. Each of those sweeps has to run out of states without dropping any for lack of room.
- A search that gives up for lack of memory is never complete. That a sweep loses no state while it pauses or waits for more memory is only tested.
- Without `--order`, "Fastest plan" and exit code 0 come only from a complete search with a plan, and the headline has that plan's time. "No plan meets the goal" and exit code 1 come only from a plain reason or a complete search with no plan. Any other search exits with 3, unless its output is lost.

Of orders:
- Each listed step is made on the first tick that allows it. Once the goal is met, the steps that are left are dropped, and no others are. A step is only found stuck if it's still waiting on tick 32,767, and is then blamed as in a timeline.
- The order's best time, the fastest time and the two times behind each loss each come from a complete search. The losses are in step order, and add up to the gap.
- A step is only found to leave no way to the goal if a complete search found no plan after it, and a plan was found for the steps before it.
- After a search, the headline says "at best" only if the search for the whole order was complete. It says "No plan meets" only for a step that leaves no way to the goal, or a design with no plan. The exit code is 0 only if everything is settled, and the headline then has the two times that were found.

Of the packed lanes:
- A full stock never spills. Gathering gives each lane exactly its income, up to its storage, and paying leaves the neighboring lanes alone. Other sums, such as counts and total income, are checked on every call, and panic rather than spill.
- Packing a design puts each number in its own lane. The packed test passes exactly when every stock, and every count of finished and of idle things, is enough. The search only pays when it passes.
- Where a stock with no cap has a surplus beside its lane, paying takes exactly the price from the two together. Gathering adds exactly the income to them, so long as the lane can fill to 32,767.
- As the search waits and buys, its finished, idle and running things add up to what it has begun, and no job ends early. A jump passes no tick on which gathering alone would have paid the price.
- A saved state gives back the same counts, stocks and jobs, so long as it's loaded with its own totals.

How the search puts those operations on lanes together is only tested: that it keeps a surplus wherever one could matter and lets that lane fill, that each state gets its own totals and surplus back, and that its stocks match the rulebook's.

**Checked on every run.** If any of these fails, the program panics and prints no plan.
- The referee replays the plan before it's printed. So that the search's own plan is legal, and begins with the listed steps, is checked, and not proved.
- Before a plan is called fastest, it's put through the agendas, the easier rules and the bounds with its own finish as the deadline, and none may rule it out. That can expose a faulty shortcut, but can't show that there's none. It doesn't try the dropping of beaten states, and "no plan" has no such check.
- With `--order`, every search gets both of those checks, even if its plan isn't printed. The search also has to put the listed steps on the same ticks as the referee, and a longer part of the order mustn't come out faster than a shorter one.

**Only tested**
- The answer is compared with a model that tries everything on every tick, and on larger designs with a plain search that has no bounds. Neither shares code with the search. The generated designs have up to seven resources, rival gatherers and shared workplaces, and are shuffled into every lane.
- So are designs with most of their caps taken out, and with amounts so large that their stocks outgrow a lane. Leaving out a cap that's never reached has to give the same time, and a stock with no cap is never listed as lost to full storage.
- With random orders, each step's loss, or the step that leaves no way to the goal, is compared with what the model or the plain search gives for every part of the order. A run that's cut short has to agree with the usual answer as far as it goes.
- Designs that are too large for those are played at random, and no shortcut may rule out the plan that was played. The full openings have to take the same time with their lines in other orders.
- Each layer of a sweep is compared with buying from one village at a time, and one that's shared among the cores or paused with one that isn't.
- In small designs with scarce resources, a dead end has to be seen exactly when the plain search finds no plan. With those designs made too large to sweep, the same step has to be blamed.
- An unsettled plan has to be as fast as the obvious order, on designs with one long job or with thousands of purchases.
- Orders are drawn with labels and comments, and files with every line ending, and have to be read alike.
- Peak memory is measured on designs that grow in three different ways, and on one whose states keep surpluses. A search with little memory has to give the usual plan or say that it ran out, and one with twice what it needs has to settle.
- The rulebook is compared with the model. The parser, the leaving out of needless steps, keeping to the time limit, and that a search ends and finds a plan at all are tested too.

The scripts in slow/ draw designs to try the time limit and unsettled plans on. They take minutes and need the cores to themselves, so run them by hand, as in `PROGRAM=tmp/opening slow/time_limit.sh`.

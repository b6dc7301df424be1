# opening
Finds the fastest build order for a village-building game. You list the resources, buildings, workers and a goal. It prints a timeline, and what held up each step.

    stet build -o tmp/opening
    tmp/opening designs/hamlet.txt
    tmp/opening --time-limit 5m --memory-limit 8000 designs/castle.txt

This is designs/hamlet.txt, and what it prints. The last columns are the stocks left after each step. A wait is blamed on what was missing on its last tick. If that's a resource whose stock stood full during the wait, the row says "wood storage, wood", and the summary counts those ticks against the storage and only the rest against the resource.
```text
# A small opening: raise a watchtower.
resource food   start 100  cap 200
resource wood   start 40   cap 100

building hall       start 1  limit 1  houses 4
worker builder      start 1  limit 1
worker farmer       start 1  limit 3  time 15  cost 50 food  uses hall  yields 1 food
worker woodcutter   start 1  limit 4  time 15  cost 50 food  uses hall  yields 1 wood
building house      limit 1  time 20  cost 30 wood   uses builder  houses 4
building storehouse limit 2  time 25  cost 60 wood   uses builder  stores 150 wood
building watchtower limit 1  time 40  cost 350 wood, 80 food  uses builder

goal 1 watchtower
```
```text
Fastest plan: 184 ticks. Every other branch was ruled out.

tick  step           ready  waited  held up by             food  wood
   0  woodcutter #2     15                                   50    40
   0  house             20                                   50    10
  20  woodcutter #3     35      20  housing                  20    35
  33  storehouse #1     58      13  wood                     33     1
  50  woodcutter #4     65      17  food                      0    50
  58  storehouse #2     83       8  builder busy              8    14
 144  watchtower       184      86  wood                     14     1
 184  goal met                  40  watchtower unfinished    54   161

Ticks held up by: wood 99, watchtower unfinished 40, housing 20, food 17, builder busy 8.
```
A search also writes a line such as "States examined: 114, of which 12 were beaten by another and 22 were too slow." to standard error. If that can't be written, the exit code stays the same.

designs/ also has four full openings, of 8 to 14 kinds. Each is settled in under a tenth of a second on four cores, and in under 5 MB. The work grows very fast with the number of choices, so keep the limits low. After about a minute, or `--time-limit`, it prints the best plan so far and says that it isn't settled. It does the same if it would need more than 2000 MB of memory, or `--memory-limit`, which is in whole megabytes and at least 100. The headline names the limit to raise. A search may stop short of its memory limit, but not if it fits in half of it, and it never passes the limit by more than a quarter. The memory limit doesn't cover reading a file, which is read whole, whatever its size.

| Exit code | Meaning |
|-|-|
| 0 | The plan is the fastest. |
| 1 | No plan meets the goal. |
| 2 | The design or the command line is wrong, or the output was lost. |
| 3 | The time limit or the memory limit was reached, with branches still untried. |
| 102 | The machine ran out of memory below `--memory-limit`, unless the system killed the program first. |

## Writing a design
Line breaks and commas are only for the eye, `#` begins a comment, and the order doesn't matter. Numbers are whole, so scale your amounts or your tick to suit.

| Write | Meaning |
|-|-|
| `resource wood start 40 cap 100` | A stock. Income above its storage is lost. `cap` is required. |
| `building NAME`, `worker NAME` | A kind of thing to buy, followed by any of the next rows. |
| `limit 4` | The most there can be, counting those at the start. It's required. |
| `start 1` | How many are finished at tick 0. |
| `cost 50 food, 20 wood` | It's paid when the job begins. |
| `time 15` | Ticks until it's finished. It's required if any can be bought. |
| `needs 1 mill, 2 farm` | These have to be finished before it begins. |
| `uses hall` | One finished hall is busy for the whole job. A busy one still yields. |
| `yields 1 wood` | Income on each tick after it's finished. |
| `stores 150 wood` | Storage that's added to the cap once it's finished. |
| `houses 4` | Room for workers once it's finished. If nothing has `houses`, workers need none. |
| `goal 1 keep, 200 gold` | What has to be finished and in stock at the same time. |

A design can have 7 resources, 32 kinds and 127 of each kind. Amounts, total storage, total income and a plan's length go up to 32,767.

## How it works
| In src/ | What it has |
|-|-|
| word, stocks, counts | Lanes with guard bits, so that one subtraction a word tests a purchase |
| design, parse, rules | The design, in plain numbers and then packed |
| village | Jumping ahead to the next affordable purchase |
| search, trial | Asking whether any plan meets a deadline, until none beats the best |
| quotas, agenda | When each purchase can be made under a deadline, split by when workplaces are built |
| course | Easier rules that are tried first, with the goal's own purchases on their last tick |
| sweep, layer | Going through the orders of purchases, on all cores |
| budget | Counting what a layer stores against the memory that's left |
| front | Dropping states that another beats in every respect |
| outlook, obstacles | Ruling out what can't be paid for in time, or can't be done at all |
| referee, report | Replaying the plan a tick at a time, and printing it |
| audit | Trying the search's shortcuts on the plan that it found |
| rulebook, timetable, *_proofs | The rules of the game as the claims state them, and what follows from them. None of this is run. |

## How sure it is
A *legal* plan is one that src/rulebook.stet allows. The proofs are about runs that don't panic.

**Proved**
- A legal plan never pays more than it started with and has gathered, and never has more jobs at a workplace than it has finished workplaces.
- The referee accepts exactly the legal plans. It blames each step on exactly what was missing for it on the tick before, and on a missing resource's storage exactly when that stock stood full during the wait. It gives the true number of such ticks, and the true stocks after each step. Putting that into words and in order, and adding up the waits and what was lost to full storage, are only tested.
- A full stock never spills. Gathering gives each resource exactly its income, up to its storage, and paying or changing a count leaves the neighboring lanes alone.
- Packing a design puts each number in its own lane. The packed test passes exactly when every stock, and every count of finished and of idle things, is enough, and the search only pays when it passes.
- As a village waits and buys, its finished, idle and running things add up to what it has begun, and no job ends early. A jump passes no tick on which gathering alone would have paid the price. A snapshot that's loaded with its own totals gives back the same counts, stocks and jobs. That a sweep loads each with its own totals, and that a village's stocks match the rulebook's after a jump or a purchase, are only tested.
- If a goal is refused for a plain reason, such as too little storage, no legal plan meets it.
- The quotas, the windows and their splits lose no plan. Every legal plan that meets a deadline still does so without its surplus purchases, and then keeps to one of the agendas for that deadline.
- A search is only complete if every agenda for finishing a tick sooner, or with no plan for finishing at all, has had a sweep that ran out of states without dropping any for lack of room.
- It prints "Fastest plan" and exits with 0 only for a complete search with a plan, and gives that plan's time. It prints "No plan meets the goal" and exits with 1 only for a plain reason or a complete search with no plan. Any other search exits with 3, unless its output is lost.
- A search that gives up for lack of memory is never complete, and no other search is put down to the memory limit. The words that name the limit are only tested, and so is that a sweep loses no state when it has to wait for more memory.

**Where the proof of "fastest" stops:** at the single sweep. That a sweep finds a plan whenever its agenda has one is only tested. That rests on buying as early as possible, on which purchases it offers next, on the easier rules, on the bounds in outlook and on dropping beaten states. Of the last, only the comparison of running jobs is proved.

**Checked on every run.** If either of these fails, the program panics and prints no plan.
- The referee replays the plan before it's printed. So that the search's own plan is legal is checked, and not proved.
- Before a plan is called fastest, it's put through the agendas, the easier rules and the bounds with its own finish as the deadline, and none may rule it out. That can expose a faulty shortcut, but can't show that there's none. It doesn't try the dropping of beaten states, and "no plan" has no such check.

**Only tested**
- The answer is compared with a model that tries everything on every tick, and on larger designs with a plain search that has no bounds. Neither shares code with the search. The generated designs have up to seven resources, rival gatherers and shared workplaces, and are shuffled into every lane.
- Designs that are too large for those are played at random, and no shortcut may rule out the plan that was played. The full openings have to take the same time with their lines in other orders.
- Each layer of a sweep is compared with buying from one village at a time, and one that's shared among the cores with one that isn't.
- Peak memory is measured on designs that grow in three different ways. A search with little memory has to give the usual plan or say that it ran out, and one with twice what it needs has to settle.
- The rulebook is compared with the model. The parser, the leaving out of needless steps, keeping to the time limit, and that a search ends and finds a plan at all are tested too.

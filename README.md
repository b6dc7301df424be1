# opening
Finds the fastest build order for a village-building game. You list the resources, buildings, workers and a goal. It prints a timeline, and what held up each step.

    stet build -o tmp/opening
    tmp/opening designs/hamlet.txt
    tmp/opening --time-limit 5m designs/castle.txt

This is designs/hamlet.txt, and what it prints. The last columns are the stocks left after each step.
```text
# A small opening: raise a watchtower.
resource food   start 100  cap 200
resource wood   start 40   cap 100

building hall       start 1  limit 1  houses 4
worker builder      start 1  limit 1
worker farmer       start 1  limit 3  time 15  cost 50 food  uses hall  yields 1 food
worker woodcutter   start 1  limit 4  time 15  cost 50 food  uses hall  yields 1 wood
building house      limit 1  time 20  cost 30 wood   uses builder  houses 4
building storehouse limit 2  time 25  cost 60 wood   uses builder  stores 150 wood
building watchtower limit 1  time 40  cost 350 wood, 80 food  uses builder

goal 1 watchtower
```
```text
Fastest plan: 184 ticks. Every other branch was ruled out.

tick  step           ready  waited  held up by             food  wood
   0  woodcutter #2     15                                   50    40
   0  house             20                                   50    10
  20  woodcutter #3     35      20  housing                  20    35
  33  storehouse #1     58      13  wood                     33     1
  50  woodcutter #4     65      17  food                      0    50
  58  storehouse #2     83       8  builder busy              8    14
 144  watchtower       184      86  wood                     14     1
 184  goal met                  40  watchtower unfinished    54   161

Ticks held up by: wood 99, watchtower unfinished 40, housing 20, food 17, builder busy 8.
States examined: 114, of which 12 were beaten by another and 22 were too slow.
```
designs/ also has four full openings, of 8 to 14 kinds. Each is settled in under a tenth of a second on four cores, and in under 5 MB. The work grows very fast with the number of choices, so keep the limits low. After about a minute, or `--time-limit`, it prints the best plan so far and says that it isn't settled. A minute's search can take a few GB of memory.

| Exit code | Meaning |
|-|-|
| 0 | The plan is the fastest. |
| 1 | No plan meets the goal. |
| 2 | The design or the command line is wrong, or the output was lost. |
| 3 | Time ran out with branches still untried. |

## Writing a design
Line breaks and commas are only for the eye, `#` begins a comment, and the order doesn't matter. Numbers are whole, so scale your amounts or your tick to suit.

| Write | Meaning |
|-|-|
| `resource wood start 40 cap 100` | A stock. Income above its storage is lost. `cap` is required. |
| `building NAME`, `worker NAME` | A kind of thing to buy, followed by any of the next rows. |
| `limit 4` | The most there can be, counting those at the start. It's required. |
| `start 1` | How many are finished at tick 0. |
| `cost 50 food, 20 wood` | It's paid when the job begins. |
| `time 15` | Ticks until it's finished. It's required if any can be bought. |
| `needs 1 mill, 2 farm` | These have to be finished before it begins. |
| `uses hall` | One finished hall is busy for the whole job. A busy one still yields. |
| `yields 1 wood` | Income on each tick after it's finished. |
| `stores 150 wood` | Storage that's added to the cap once it's finished. |
| `houses 4` | Room for workers once it's finished. If nothing has `houses`, workers need none. |
| `goal 1 keep, 200 gold` | What has to be finished and in stock at the same time. |

A design can have 7 resources, 32 kinds and 127 of each kind. Amounts, total storage, total income and a plan's length go up to 32,767.

## How it works
| In src/ | What it has |
|-|-|
| word, stocks, counts | Lanes with guard bits, so that one subtraction a word tests a purchase |
| design, parse, rules | The design, in plain numbers and then packed |
| village | Jumping ahead to the next affordable purchase |
| search, trial | Asking whether any plan meets a deadline, until none beats the best |
| quotas, agenda | When each purchase can be made under a deadline, split by when workplaces are built |
| course | Easier rules that are tried first, with the goal's own purchases on their last tick |
| sweep, layer | Going through the orders of purchases, on all cores |
| front | Dropping states that another beats in every respect |
| outlook, obstacles | Ruling out what can't be paid for in time, or can't be done at all |
| referee, report | Replaying the plan a tick at a time, and printing it |

## How sure it is
**Proved:**
- A full stock never spills. Gathering gives each resource exactly its income, up to its storage, and paying or changing a count leaves the neighboring lanes alone.
- The packed test passes exactly when every stock, and every count of finished and of idle things, is enough. The search pays for a purchase only when it passes. Packing a design, and keeping those counts up to date, are only tested.
- A sweep that dropped a state for lack of room rules nothing out. A search counts as complete only if its last trial was a full one, and not a scouting glance, and had no agenda left open. That a trial covers the right deadline, and only closes an agenda that a sweep ruled out, is only tested.

**Checked on every run:** before a plan is printed, the referee replays it in plain numbers. It stops the program if the plan overspends, uses something unfinished or busy, exceeds the housing or a limit, or misses the goal.

**Only tested:** that no faster plan is lost by buying as early as possible, by dropping beaten states, by the agendas, by the easier rules or by the bounds. On small generated designs, the answer is compared with a model that tries everything on every tick, and on small generated openings with a plain search that has no bounds. The parser, the referee, the reasons for a wait and the wording of the verdict are tested too.

# Notes

## Open questions
None.

## Rules that must always hold
1. No plan spends what it doesn't have, uses a building or a worker that isn't finished, or gives one two jobs at once.
2. A full stock stays full, and never spills into the neighboring field.
3. A stock with no cap keeps all that's gathered, even past 32,767, and all of it can be spent. Its storage is never blamed, and never loses any. So leaving out a cap that's never reached doesn't change the fastest time.
4. "Fastest", "at best", each loss and "No plan meets" are given only when every branch behind them has been ruled out, so never by a search that a limit cuts short. An order's losses add up to the gap between its two times.
5. What the timeline blames for a wait really was still missing on the tick before that step. The one exception is a missing resource's storage, which is blamed only for ticks on which that stock really stood full.
6. With `--order`, a printed plan begins with exactly the listed steps, less those dropped, and breaks no rule of the game.
7. Adding labels to an order's steps, or changing a file's line endings, never changes the answer.
8. Apart from reading its files, a run passes `--time-limit` by at most a tenth, or half a second if that's more.
9. Apart from reading its files, a run's peak resident memory passes `--memory-limit` by at most a quarter. One that fits in half of the limit isn't stopped by it.

## Other rules
**The game**
- There is no upkeep. With it, putting off a purchase could pay, and jumping to the next affordable action could miss the fastest plan.
- Within a tick, income comes first, then jobs finish, and then any number of purchases can be made.
- A worker takes up housing from the moment that it's ordered.

**What's read**
- What's stored of a resource with no cap doesn't count toward the limit on total storage, though each amount after `stores` still has to be from 1 to 32,767.
- A name takes one label, so in `farmer #2 #3` the second `#` begins a comment. So does one after a comma or a count.
- A mistake in an order is refused before anything is said about the goal, even if it's in a step that would be dropped.

**The timeline**
- Of equally fast plans, the same one is printed on every run that finishes, whatever its limits. Which one that is may change with the search's design. It has no step that could be left out without slowing it, and the steps on one tick are in the order of the design. With `--order`, that holds for the added steps, and the listed ones stay as listed.
- A wait runs from the last earlier tick with a step, or 0, to the tick before its own step. Steps on one tick share it: its length is on the first of their rows, and each shows its own causes. The summary counts it once, in full, against each cause, except that a resource and its storage divide it. Equal totals are in the order in which the rows first name them.
- A stock stands full on a tick if it equals its storage once that tick's jobs have finished and its purchases are made, even if both are 0.
- Totals, losses and step numbers are written without commas.

**Orders**
- A listed step is made even if it wouldn't be finished by tick 32,767. One that's still waiting then is blamed as if it were made on the next tick. But if the goal is met while it waits, it's dropped like any other.
- "The goal is met before step 9" follows every timeline that it applies to, even if a limit cut the run short. Added steps may then meet the goal sooner still.
- "States examined" adds up all of the run's searches.

**Limits**
- A megabyte is 1,000,000 bytes. A `--memory-limit` that doesn't fit in 63 bits is refused.
- The memory limit is held against what the system says is in use, so just where it stops a search can vary between runs.
- If time runs out while a plan's steps are being put in order or its needless ones left out, it's printed as it stands, and isn't called fastest.
- If an order leaves no way to the goal, but a limit stops the run before it finds the step to blame, the answer is "No plan was found".

# Notes

## Open questions
SPEC.md is a short brief, so these were decided here. The owner may want otherwise.
- **Should memory have a limit?** It has none. One builder with 25 different buildings to raise took 4 GB in a minute and 10 GB in five. If memory runs out, the best plan so far is lost. The alternative is a `--memory-limit` that stops the search as the time limit does.

## Rules that must always hold
1. No plan spends what it doesn't have.
2. No plan uses a building or a worker that isn't finished, or gives one two jobs at once.
3. A full stock stays full, and never spills into the neighboring field.
4. A plan is called fastest, or a goal out of reach, only when every remaining branch has been ruled out.
5. What the timeline blames for a wait really was still missing on the tick before that step. The one exception is a missing resource's storage, which is blamed only for ticks on which that stock really stood full.

## Other rules
- There is no upkeep. With it, putting off a purchase could pay, and jumping to the next affordable action could miss the fastest plan.
- A design that could outgrow a lane is refused.
- A worker takes up housing from the moment that it's ordered.
- Within a tick, income comes first, then jobs finish, and then any number of purchases can be made.
- A wait is blamed on what was missing on its last tick. With two causes, it counts in full against both in the summary, except that a resource and its storage divide it.
- A wait runs from the last earlier tick with a step, or 0, to the tick before its own step. A stock stands full on a tick if it equals its storage once that tick's jobs have finished and its purchases are made, even if both are 0.
- In the summary, equal totals are in the order in which the rows first name them.
- Steps on one tick share a wait, whose length is on the first of their rows. Each shows its own causes, and the summary counts each cause once.
- Of equally fast plans, the same one is printed on every run that finishes. Which one that is may change with the search's design. It has no step that could be left out without slowing it, and the steps on one tick are in the order of the design.
- The time limit isn't checked within a layer of the search, so a very wide search can run over it. A tenth or so is acceptable.
- If time runs out while needless steps are being left out of a plan, it's printed with those that remain, and isn't called fastest.
- If a check on the search's own plan fails, the program panics with exit code 101 and prints no plan, since a wrong verdict would mislead the designer.

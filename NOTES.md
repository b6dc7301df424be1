# Notes

## Open questions
SPEC.md is a short brief, so these were decided here. The owner may want otherwise.
- **Should there be upkeep, or workers who stop gathering while they build?** There are neither. With them, putting off a purchase could pay, and jumping to the next affordable action could miss the fastest plan.
- **How large may a design be?** The lanes have fixed widths, so a design has at most 7 resources and 32 kinds of building and worker, 127 of each kind, and amounts of up to 32,767. A plan lasts at most 32,767 ticks. A design that could outgrow a lane is refused.

## Rules that must always hold
1. No plan spends what it doesn't have.
2. No plan uses a building or a worker that isn't finished, or gives one two jobs at once.
3. A full stock stays full, and never spills into the neighboring field.
4. A plan is called fastest, or a goal out of reach, only when every remaining branch has been ruled out.
5. What the timeline blames for a wait really was missing until that step began.

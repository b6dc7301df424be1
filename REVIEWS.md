# Reviews

## 2027-01-07, second review, at 3e32817
This one looked where the first, below, didn't. I found no wrong verdict, panic or overrun of the memory limit, and one more bug in how long a run takes. The code hasn't changed since the first review, so its two bugs are still open. Times are for `stet build`, on four cores with nothing else of mine running.

### Bug
**With one longer job, a sample runs for three minutes and doesn't find its fastest plan.** Make next_age's mill take 600 ticks, and leave its limits as they are:

    sed '/^building mill/s/time 35/time 600/' designs/next_age.txt

- Right answer: a plan of 1,074 ticks or less, in seconds. Given the order `house, 2 woodcutter, mining_camp`, the program itself says "This order takes 1,074 ticks at best" within 3 s. Random changes to its own plan also reach 1,074, in 0.4 s on one core.
- What it did: it printed "Best plan found: 1,118 ticks" after the default minute, and the same with `--time-limit 3m` (216 million states).
- The sample itself is settled in 0.02 s. With `time 350` it takes 38 s, and with `time 450` it isn't settled in a minute.
- What it prints is true. But README.md only warns of high limits, and changing one job's time is ordinary balancing.

### For the owner to decide
- **An order written with the timeline's own labels loses steps, with no warning.** The timeline prints `farmer #2`, and in an order `#` begins a comment, as README.md says. So for the hamlet, `farmer #2, house, storehouse #1` is read as just `farmer`, and gets "195 ticks at best" in place of 215.
- **"Best plan found" can be far from the fastest, and nothing says how far.** On two large designs, of 12 and 14 kinds, the default minute gave 495 and 611 ticks. A second or less of random changes to those plans gave 436 and 476, which `--order` confirmed. I picked those two as among the worst of 156 runs that were cut short.
- **If `--order` is given twice, the first is ignored** with no warning.

### What I tried
- **About 1,900 settled openings of up to the samples' size,** with housing, storage, chains of needs and armies. A solver of my own, which improves a plan by random changes, never beat a plan called fastest. That's evidence on the unproved part of "Fastest", and no proof of it.
- **The same openings, changed in ways with a known effect.** Scaling amounts up to the top of a lane and shuffling the lines kept the time. Ticks up to 20 times finer, or no caps, never made the plan slower. The start of a fastest plan, given as an order, lost nothing.
- **About 2,200 more** printed the same bytes on one core with `--memory-limit 100`, and kept their times when padded to 7 resources and 32 kinds. About 1,100 with every cap printed the same bytes as the build from before caps were optional (7079557).
- **About 1,700 orders that were a few edits from the fastest.** Each loss agreed with separate runs on every part of the order, and my solver beat none of those.
- **About 300 large designs with `--memory-limit 100`,** some with up to 32 kinds. The highest peak was 97 MB. Of the larger ones that settle, 32 runs with and without an order gave the same output with a limit of twice their peak, or 100.
- **About 1,700 single edits of the samples,** an order of 3,937 steps, odd values and forms of each option, and numbers such as `+0350`, `3_50` and `0x15e`.

## 2027-01-07, at 5146c47
I found no wrong time, illegal plan, false "No plan meets" or panic. I found two bugs in how long a run takes. Times are for `stet build`, on four cores with nothing else of mine running.

### Bugs, worst first
**1. A seven-line design runs for twice its time limit.** Run this with `--time-limit 6s`:
```text
resource food start 30 cap 200
resource wood start 30
resource stone start 30
building hall start 1 limit 4 time 20 cost 20 food, 20 wood, 20 stone yields 3 food, 1 wood, 2 stone
building camp limit 20 time 430 cost 50 food, 75 stone yields 1 wood
building manor limit 25 time 185 cost 75 food, 200 wood, 65 stone yields 3 food, 1 wood
goal 25 manor
```
- Right answer: the best plan so far, within about 6.6 s. NOTES.md accepts running over by "a tenth or so".
- What it did: it printed "Best plan found: 803 ticks" after 12.7, 12.1 and 12.2 s in three runs. With `5s` it took 11.8, 5.1 and 11.9 s, so on another machine, try several limits.
- The default minute can be overrun too. With the camp at `time 435 cost 65 food, 55 stone` and the manor at `time 190 cost 60 food, 195 wood, 45 stone`, three runs took 93, 62 and 61 s.
- It isn't rare for designs of this shape. Of 74 with other numbers that a limit of 5 s stopped, 21 took over 6.5 s.

**2. A one-step order that's a plain dead end isn't settled in three minutes.** Make this variant of a sample, and give it the order `mill`:

    sed -E '/^building (mill|mining_camp)/s/100 wood/100 wood, 60 gold/
      s/limit (14|10)  time 25/limit 40 time 25/; s/limit 8 /limit 20 /' designs/next_age.txt

- Right answer: "No plan meets the goal after step 1 (mill).", with exit code 1, in seconds. The mill leaves 40 gold. Only miners yield more, they need a camp that costs 60, and the goal takes 850.
- What it did: it printed "No plan was found. Some branches weren't tried, so raise --time-limit to settle it." and exited with 3, after the default minute and again with `--time-limit 3m` (224 million states). Without the order, the same design is settled in 0.01 s, at 658 ticks.
- What it prints is true, and README.md says to keep limits low, so this is the lesser bug. With the sample's own limits it gives the right answer in 0.6 s.

### For the owner to decide
- **"Fastest" and "No plan meets" aren't wholly proved,** as README.md says. A slip within a sweep could give a wrong verdict with no warning. The comparison below found none.
- **The memory limit doesn't cover reading a file,** as you decided. Reading takes far more than the file's size, though: 20 MB of one-letter words peaked at over 500 MB with `--memory-limit 100`, before it was refused.
- **A lone CR separates words, but doesn't end a comment.** So a file with old Mac line endings loses everything after its first `#`, with no warning. For the hamlet, the order `# mine\rfarmer\rhouse\rstorehouse\r` is taken as empty, and gets 184 ticks in place of 215. LF and CR LF work.

### What I tried
- **About 220,000 random designs,** nearly half with an order. They had 1 to 7 resources, with caps, `cap 0` and none, amounts up to 32,767, housing, shared workplaces and circular needs, with their lines shuffled. A solver of my own settled about 123,000, and agreed on every time, loss and dead end. Most of the rest had a plain reason for no plan, or a stuck step.
- **A separate replay of about 120,000 of those timelines** agreed on every row, cause, total and loss to storage. No plan of under 300 ticks had an added step that could be left out.
- **About 4,000 larger designs,** with up to 127 of a kind, for panics and for keeping to the time limit.
- **The samples** with no caps, low caps, higher limits, longer jobs, and goals that are larger or out of reach. No search that I measured passed the default memory limit.
- **Odd input:** empty files and ones cut short, a byte-order mark, names in other scripts, control characters, `1,000`, bad counts and limits, a goal on tick 0, 32,767 or 32,768, a link, pipes, a folder, a design as its own order, its own output as a design, and a full or closed output.

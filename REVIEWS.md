# Reviews

## 2027-01-07, after `--berth`

**No bug was found.**

### For the owner to decide
README.md or NOTES.md names each of these gaps. They were tried, and could hurt a user.

1. **A berth can turn a route into "no route", with a line that gives the wrong reason.** Take the
   ticket's first case, where the ship is at the goal at minute 30 and the forecast ends at 120.
   - `--berth 119` gives the route and its wait. `--berth 120` prints `no route reaches the goal before
     the forecast ends` and exits with 1, although a route does reach it.
   - With periods of 40 minutes and the winds `0/10`, `0/40`, `0/10`, so does `--berth 40` or 90.
   - If that gale is only at the goal, `--berth 45` arrives at 90, and nothing says why.

   The ticket has an early ship sail today's route and wait, which gives a route in all of these. But
   SPEC.md keeps the ship out of forbidden weather. This is the open question in NOTES.md. If the rule
   stays, a user still can't tell an unreachable goal from an unsafe wait.
2. **A file that's being written over in place can give a route across land, with exit 0, even with
   `--verify`.** Make `old` and `new` with `invent --width 1500 --height 1000` and the seeds 1 and 2.
   Write the first 1,000,000 bytes of `new` over `old` without emptying it, as `1<>` does, and run `route`
   before the rest is written. It arrives at minute 21565, where `old` gives 24085 and `new` 22155, and
   311 of its legs end on `old`'s land. Renaming a file over it, or emptying it first, never gave a mixed
   answer in 400 runs each.
3. **A late berth in stormy weather is slow on 32 headings.** The chart was 10,000 by 8,000, with 250 by
   200 zones, hourly for 30 days, and gusty winds of about 26 knots against a limit of 34. It took 9 s and
   300 MB without a berth, and 81 s and 1.4 GB with `--berth 42000`. On 8 headings that's 0.3 s and 2 s.
   README.md warns of this, but gives no figure.

### What was tried
- 3,800 small random voyages against a separate search that was written from NOTES.md, on 8, 16 and 32
  headings, with and without a berth. Every leg and wait matched, and so did the choice among ties.
- 9,900 voyages of up to 900 cells a side with `--verify`, and again with the other reader and other
  threads, tiles and mailboxes. They had block edges, walls, legs of one minute to days, wind limits of 0
  to 255, and berths at the edges of periods. All agreed. So did 430 more without AVX-512.
- 59,000 damaged or oddly written files through both readers: CR LF, byte order marks, Unicode spaces,
  comments that look like data, repeated lines and files cut short. The answers and messages agreed.
- Links, pipes, a FIFO, half-read standard input, the same voyage twice, `route` piped into itself, a full
  or closed output, and the edges of the options.
- Time, on mazes, a strait of 65,535 cells, a zone for each cell and 500,000 periods. Apart from 3, the
  slowest with the default options was 21 s, for a maze of 80 million cells on 32 headings. Tiny
  mailboxes and tiles, with more threads than cores, took up to 38 s on small charts.

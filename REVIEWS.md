# Reviews

## 2027-01-07, a second look

**One bug was found, in speed.** No answer was wrong. The three gaps in the review below are still open.

### Bug: on 16 or 32 headings, weather long after the arrival turns a second into minutes
The input is an ocean with one wind for each minute. It gusts between 11 and 13 knots, veers by two degrees
a day, and has no gale.

    sea() {
      tmp/main invent --width 4000 --height 3000 | sed '/^zone-cells/,$d'
      awk -v days="$1" 'BEGIN {
        print "zone-cells 4000\nperiod-minutes 1"
        for (m = 0; m < days * 1440; m++) printf "minute %d\n%d/%d\n", m, 200 + m / 720, m % 2 ? 11 : 13
        print "end"
      }'
    }
    sea 60 > tmp/sea.txt
    time tmp/main route tmp/sea.txt --headings 32

**The right answer** is the route that arrives at minute 21279, on the 15th day, in a second or two. No
later weather can change that route, and `sea 15` gives the very same one in 0.9 s. README.md gives 0.5 s
for a chart of this size, and says that the speed is tested on up to a million periods. This has 86,400,
and none of the things that README.md lists as slow.

**The program** prints that route after about 100 s, on four cores, in each of three runs.

| Forecast | 8 headings | 16 headings | 32 headings |
|-|-|-|-|
| `sea 15` | no route, 0.1 s | no route, 0.1 s | 0.9 s |
| `sea 30` | 0.8 s | 3.3 s | 27 s |
| `sea 60` | 0.6 s | 30 s | 99 to 108 s |

- A small chart shows it too. At 200 by 150, 15 days take 0.3 s, and 60 take 6 s.
- It doesn't need such regular gusts. Random ones, in 80 zones for 30 days, took 22 s, and 0.2 s on 8 headings.
- It does need short periods. At 10,000 by 8,000 and 60 days, periods of 5 minutes took 23 s, and those of
  10 took 1.7 s. The hourly forecasts that were tried were quick.

### What else was tried
- 15,700 voyages with `--verify`, on 8, 16 and 32 headings, and again with other threads, tiles and
  mailboxes. Each that had a route was also run with a berth. They had speed tables of up to 181 rows or 256
  columns with wildly uneven speeds, legs near 127 and 255 minutes, forecasts that end near minute 65,535 or
  at 1,000,000, diagonal walls and thin charts. All agreed, and more headings were never worse. The traffic
  always added up, and all that was sent was received.
- The program from before `--berth`: the same answers on 600 voyages, and the same speed on a large ocean.
- The largest inputs: a chart of 65,535 by 65,535, from a file and a pipe, and a forecast of 17 GB with more
  than 2^32 winds. Also a wind for each cell, on charts of up to 1,000 by 600, which took up to 13 s by default.
- `invent`, at 768 odd sizes and seeds. `route` accepted them all. From a side of 48,000 on, those that were
  tried had no route on 8 headings, because each leg takes at least a minute. That isn't counted as a bug.
- Stopping and continuing a search, killing it, non-blocking pipes, a socket, a terminal, one CPU, a small
  stack, a limit on the output's size, and odd file names and numbers. With only 256 open files allowed,
  `--threads 256` stops with an error and exit code 102. With 1,024 it works.

## 2027-01-07, after `--berth`

**No bug was found.**

### For the owner to decide
README.md or NOTES.md names each of these gaps. They were tried, and could hurt a user.

1. **A berth can turn a route into "no route", with a line that gives the wrong reason.** Take the
   ticket's first case, where the ship is at the goal at minute 30 and the forecast ends at 120.
   - `--berth 119` gives the route and its wait. `--berth 120` prints `no route reaches the goal before
     the forecast ends` and exits with 1, although a route does reach it.
   - With periods of 40 minutes and the winds `0/10`, `0/40`, `0/10`, so does `--berth 40` or 90.
   - If that gale is only at the goal, `--berth 45` arrives at 90, and nothing says why.

   The ticket has an early ship sail today's route and wait, which gives a route in all of these. But
   SPEC.md keeps the ship out of forbidden weather. This is the open question in NOTES.md. If the rule
   stays, a user still can't tell an unreachable goal from an unsafe wait.
2. **A file that's being written over in place can give a route across land, with exit 0, even with
   `--verify`.** Make `old` and `new` with `invent --width 1500 --height 1000` and the seeds 1 and 2.
   Write the first 1,000,000 bytes of `new` over `old` without emptying it, as `1<>` does, and run `route`
   before the rest is written. It arrives at minute 21565, where `old` gives 24085 and `new` 22155, and
   311 of its legs end on `old`'s land. Renaming a file over it, or emptying it first, never gave a mixed
   answer in 400 runs each.
3. **A late berth in stormy weather is slow on 32 headings.** The chart was 10,000 by 8,000, with 250 by
   200 zones, hourly for 30 days, and gusty winds of about 26 knots against a limit of 34. It took 9 s and
   300 MB without a berth, and 81 s and 1.4 GB with `--berth 42000`. On 8 headings that's 0.3 s and 2 s.
   README.md warns of this, but gives no figure.

### What was tried
- 3,800 small random voyages against a separate search that was written from NOTES.md, on 8, 16 and 32
  headings, with and without a berth. Every leg and wait matched, and so did the choice among ties.
- 9,900 voyages of up to 900 cells a side with `--verify`, and again with the other reader and other
  threads, tiles and mailboxes. They had block edges, walls, legs of one minute to days, wind limits of 0
  to 255, and berths at the edges of periods. All agreed. So did 430 more without AVX-512.
- 59,000 damaged or oddly written files through both readers: CR LF, byte order marks, Unicode spaces,
  comments that look like data, repeated lines and files cut short. The answers and messages agreed.
- Links, pipes, a FIFO, half-read standard input, the same voyage twice, `route` piped into itself, a full
  or closed output, and the edges of the options.
- Time, on mazes, a strait of 65,535 cells, a zone for each cell and 500,000 periods. Apart from 3, the
  slowest with the default options was 21 s, for a maze of 80 million cells on 32 headings. Tiny
  mailboxes and tiles, with more threads than cores, took up to 38 s on small charts.

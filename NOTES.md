# Notes

## Open questions
SPEC.md is a short brief, so these were decided here.
- **May the ship wait?** Yes, for any whole number of minutes, in any cell whose weather is allowed.
  A fuel or a drift rule would change the search, which keeps only the earliest arrival in each
  spell of allowed weather.
- **What is forbidden weather?** Wind above the ship's limit. The time after the forecast ends is
  forbidden too, since nothing is known about it.
- **When is the ship in a cell?** From the minute that a leg begins to the minute that it ends, both
  included, the ship counts as being in every cell that the leg touches. A diagonal leg touches four.
- **Which wind sets a leg's speed?** The one in the cell that it leaves, at the minute that it leaves.
- **Should every run check that its arrival is the earliest?** No, only one with `--verify`. The
  check is thousands of times slower than the search on a large ocean.

## Rules that always hold
1. The arrival is the earliest possible, to the minute, and so the same as a single thread finds.
2. The route never touches land, or a cell while its weather is forbidden.
3. The ship can sail the route: each leg takes as long as its speed table says.
4. The search never ends while a candidate is still in the mail, and no mail is lost.
5. A mailbox never holds more than its limit, and full mailboxes never stop the search for good.
6. Every position and time belongs to exactly one thread, and neighboring cells mostly to the same one.

## Other rules
- A start or a goal on land is bad input. A start in forbidden weather at minute 0 has no route.
- A file that changes while it's read is read again, and is bad input if it keeps changing. A change
  shows in the file's size and time, so writing over old bytes can go unseen if it was already under
  way. Emptying the file first, or renaming a new one over it, is safe.
- A ship that starts at its goal arrives at minute 0.
- The voyage is over on arrival, so later weather at the goal doesn't matter.
- The traffic is printed even if there is no route.
- Of several equally early routes, the same one is always printed. Going back from the goal, it takes
  the first heading that fits, clockwise from north.
- A letter counts as full, so a mailbox may hold its mail back with fewer candidates than its limit.

# Notes

## Rules that always hold
1. The arrival is the first minute, from `--berth` on, at which the ship can be at the goal on the chosen
   headings, on any number of threads. The voyage is then over, so later weather doesn't matter. The ship
   reaches the goal as early as it can stay there until the berth is free, and any wait for the berth is
   the route's last line. So a ship that starts at its goal, and can stay there, sails no leg.
2. The route never touches land, or a cell while its weather is forbidden. Nothing shelters a ship, even at
   its start or as it waits for the berth. If a gale reaches the goal first, the ship stays away or leaves,
   and comes in once the gale is over. A start in forbidden weather at minute 0 has no route.
3. The ship can sail the route: each leg is on one of the chosen headings, and takes as long as its
   speed table says in the forecast's real wind.
4. The search never ends while a candidate is still in the mail, and no mail is lost.
5. A mailbox never holds more than its limit, and full mailboxes never stop the search for good.
6. Every position and time belongs to exactly one thread, and neighboring cells mostly to the same one.
7. More headings never give a later arrival, and never lose a route that fewer would find.
8. `--threads`, `--tile`, `--mailbox` and `--verify` never change the route.
9. It says that no route reaches the goal only if none does, whatever the berth.
10. Weather after the day of arrival costs little more than the time to read it.

## Other rules
- The ship may wait for any whole number of minutes, in any cell whose weather is allowed.
- The time after the forecast ends counts as forbidden weather.
- A leg touches every cell that its line meets, even just at a corner. From the minute that it begins to
  the minute that it ends, both included, the ship counts as being in all of those cells, and in no
  other. From 0,0:
  - to 1,1 it touches 0,0 1,0 0,1 1,1;
  - to 2,1 it touches 0,0 1,0 1,1 2,1;
  - to 3,1 it touches 0,0 1,0 2,0 1,1 2,1 3,1;
  - to 3,2 it touches 0,0 1,0 1,1 2,1 2,2 3,2.
- The wind in the cell that the ship leaves, at the minute that it leaves, sets the whole leg's speed. The
  exact time over the leg's true length is rounded up to a minute, once.
- The angle to the wind is from the true course, unrounded. One cell east and two north is about 26.57
  degrees, so a wind from 342 is 44.57 off the bow, and hasn't reached a row for 45.
- Of several equally early routes, the same one is always printed. Going back from the goal, it takes
  the first heading that fits, with all of the chosen headings taken clockwise from north.
- A file that changes while it's read is read again, and is bad input if it keeps changing. A change only
  shows in the file's size and time.
- The traffic is printed even if there is no route. It's that of the search for the berth that was asked
  for, and leaves out the second search, without the berth.
- Each water cell of a block that's expanded counts as one `kept` candidate in the traffic.
- A letter counts as full, so a mailbox may hold its mail back with fewer candidates than its limit.

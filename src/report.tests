test "the traffic table has a row for each thread, and their sum" {
  traffic = [
    Traffic { expanded: 10, kept: 60, sent: 4, received: 6, full: 1, waits: 2 },
    Traffic { expanded: 5, kept: 10, sent: 6, received: 4, full: 0, waits: 3 },
  ]
  expect text(Outcome { route: none, traffic }) == """
    no route reaches the goal before the forecast ends

    thread  expanded  kept  sent  received  full  waits
         0        10    60     4         6     1      2
         1         5    10     6         4     0      3
       all        15    70    10        10     1      5

    mail: 10 of 80 candidates (12.5%)

    """
}

test "a search that made no candidates mailed none" {
  expect traffic_text([Traffic {}]).ends_with("\nmail: 0 of 0 candidates (0.0%)\n")
}

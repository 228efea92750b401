import ./blocks { Block }

// A queue with a page for each of these minutes and keys. A page is known by its `offset`.
fn queue_of(offers: [(Minute, Int)]) -> Queue {
  var queue = Queue(2000)
  for offset, (earliest, key) in offers {
    number =
      queue.add_page(Place { block: Block { column: u16(offset), row: 0 }, closes: 2000 }, offset)
    queue.offer(number, :north, earliest, key)
  }

  queue
}

fn Queue.drain(edit self) -> List<Int> {
  var order = List<Int>()
  while @pop() is some(job) { order.push(job.offset) }
  order
}

test "pages come in the order of their rounded keys, and then of their minutes" {
  var queue = queue_of([(50, 1024), (40, 1055), (90, 1023), (10, 1056)])
  expect queue.progress().next_key == 1008
  expect queue.drain() == [2, 1, 0, 3] and queue.progress().next_key is none
}

test "a page comes once for all of its candidates, and again if it gets more" {
  var queue = queue_of([(50, 500), (60, 600)])
  queue.offer(1, :west, 20, 200)
  expect queue.pop() is some(Job { offset: 1, candidates, .. })
    and candidates == Candidates { earliest: 20, key: 200, edges: [true, false, false, true] }
  expect queue.drain() == [0]
  queue.offer(1, :west, 10, 600)
  expect queue.drain() == [1]
}

test "a key that ties with the deadline is kept, and a later one is dropped" {
  var queue = queue_of([(0, 1031), (0, 1030)])
  queue.lower_deadline(1030)
  expect queue.drain() == [1]
}

test "a job that's put off comes back in its own time, apart from its page's new candidates" {
  var queue = queue_of([(50, 500)])
  job = queue.pop() else panic("it has a page")
  rest = Job {
    ..job,
    candidates: Candidates { ..job.candidates, key: 900 },
    untried: Untried { from: 450 },
  }

  queue.put_off(rest)
  queue.offer(0, :west, 40, 490)
  expect queue.pop()?.untried == all_untried
  expect queue.pop() == rest and queue.pop() is none
}

import ./blocks { Block }

// A thread's side of the exchange. Each strip is known by its minute.
type Clerk { me: Thread, outbox: List<Letter> = [], collected: List<u32> = [] }

fn Clerk.write(edit self, to: Thread, minute: u32) {
  place = Place { block: Block { column: 0, row: 0 }, closes: 100 }
  @outbox.push(Letter { to, strip: Strip { place, edge: :north, first: minute, minutes: [0; 64] } })
}

fn Clerk.visit(
  edit self,
  edit office: PostOffice,
  next_key: Int? = none,
  deadline: Int = 100,
) -> Order {
  var inbox = List<Strip>()
  order = office.exchange(@me, Progress { deadline, next_key }, edit @outbox, edit inbox)
  for strip in inbox { @collected.push(strip.first) }
  order
}

test "it stays open while a letter is in a mailbox, and until its reader is done" {
  var office = PostOffice(2, 4, 100), ann = Clerk { me: 0 }, bo = Clerk { me: 1 }
  expect bo.visit(edit office) == :wait and not office.is_called(1)

  ann.write(1, 7)
  expect ann.visit(edit office) == :wait and office.is_called(1)
  expect bo.visit(edit office) == :work(100) and bo.collected == [7]
  expect not office.is_called(0)

  expect bo.visit(edit office) == :stop and office.is_called(0)
  expect ann.visit(edit office) == :stop
}

test "two threads that fill each other's mailboxes both get through" {
  var office = PostOffice(2, 1, 100), ann = Clerk { me: 0 }, bo = Clerk { me: 1 }
  for minute in 1..=2 {
    ann.write(1, u32(minute))
    bo.write(0, u32(minute))
  }

  expect ann.visit(edit office) == :wait and ann.outbox.size == 1
  expect bo.visit(edit office) == :work(100) and office.is_called(0)
  expect bo.visit(edit office) == :wait and bo.outbox.size == 1
  expect ann.visit(edit office) == :work(100) and office.is_called(1)
  expect bo.visit(edit office) == :work(100)
  expect ann.visit(edit office) == :work(100)
  expect ann.collected == [1, 2] and bo.collected == [1, 2]
}

test "one thread's arrival ends another's work on later keys, but not on a tie" {
  var office = PostOffice(2, 4, 100), ann = Clerk { me: 0 }, bo = Clerk { me: 1 }
  expect ann.visit(edit office, deadline: 50) == :wait
  expect bo.visit(edit office, next_key: 50) == :work(50)
  expect bo.visit(edit office, next_key: 51) == :stop
}

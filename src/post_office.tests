import ./blocks { Block }

// Each letter has one candidate, so a mailbox holds this many letters.
fn office_for_two(capacity: Capacity) -> PostOffice { PostOffice(2, MailLimits(capacity, 1), 100) }

// A thread's side of the exchange. Each strip is known by its minute.
type Clerk { me: Thread, outbox: Outbox = Outbox(MailLimits(1, 1)), collected: List<u32> = [] }

const corner = Place { block: Block { column: 0, row: 0 }, closes: 100 }

fn Clerk.write(edit self, to: Thread, minute: Minute) {
  @outbox.write(to, corner, Rim { edge: :north }, [minute; lanes], 1)
}

fn Clerk.visit(
  edit self,
  edit office: PostOffice,
  next_key: Int? = none,
  deadline: Int = 100,
) -> Order {
  var inbox = List<Strip>()
  order = office.exchange(@me, Progress { deadline, next_key }, edit @outbox, edit inbox)
  for strip in inbox { @collected.push(strip.first) }
  order
}

test "it stays open while a letter is in a mailbox, and until its reader is done" {
  var office = office_for_two(4), ann = Clerk { me: 0 }, bo = Clerk { me: 1 }
  expect bo.visit(edit office) == :wait and not office.is_called(1)

  ann.write(1, 7)
  expect ann.visit(edit office) == :wait and office.is_called(1)
  expect bo.visit(edit office) == :work(100) and bo.collected == [7]
  expect not office.is_called(0)

  expect bo.visit(edit office) == :stop and office.is_called(0)
  expect ann.visit(edit office) == :stop
}

test "two threads that fill each other's mailboxes both get through" {
  var office = office_for_two(1), ann = Clerk { me: 0 }, bo = Clerk { me: 1 }
  for minute in 1..=2 {
    ann.write(1, u32(minute))
    bo.write(0, u32(minute))
  }

  expect ann.visit(edit office) == :wait and ann.outbox.waiting().size == 1
  expect bo.visit(edit office) == :work(100) and office.is_called(0)
  expect bo.visit(edit office) == :wait and bo.outbox.waiting().size == 1
  expect ann.visit(edit office) == :work(100) and office.is_called(1)
  expect bo.visit(edit office) == :work(100)
  expect ann.visit(edit office) == :work(100)
  expect ann.collected == [1, 2] and bo.collected == [1, 2]
}

test "letters go in the order that they were written, even if more are added meanwhile" {
  var office = office_for_two(2), ann = Clerk { me: 0 }, bo = Clerk { me: 1 }
  for minute in 1..=3 { ann.write(1, u32(minute)) }
  expect ann.visit(edit office) == :wait and ann.outbox.waiting().size == 1

  ann.write(1, 4)
  _ = bo.visit(edit office)
  _ = ann.visit(edit office)
  _ = bo.visit(edit office)
  expect bo.collected == [1, 2, 3, 4] and ann.outbox.letters.is_empty()
}

test "one thread's arrival ends another's work on later keys, but not on a tie" {
  var office = office_for_two(4), ann = Clerk { me: 0 }, bo = Clerk { me: 1 }
  expect ann.visit(edit office, deadline: 50) == :wait
  expect bo.visit(edit office, next_key: 50) == :work(50)
  expect bo.visit(edit office, next_key: 51) == :stop
}

fn mail_limits(capacity: Capacity, longest_edge: BlockSide) -> (Int, Int) {
  limits = MailLimits(capacity, longest_edge)
  (limits.letter_size, limits.letters)
}

test mail_limits {
  4096, 40 => (40, 102)
  7, 40    => (7, 1)
  1, 1     => (1, 1)
}

test "candidates that are too many, or too far apart in time, take several letters" {
  var outbox = Outbox(MailLimits(3, 62)), line: Line = [10; lanes]
  line[1] = 265
  outbox.write(1, corner, Rim { edge: :north }, line, 0b1_1111)
  expect outbox.letters.map(letter => (letter.strip.first, earlier(letter.strip.minutes, far_row)))
    == [(10, 0b101), (10, 0b1_1000), (265, 0b10)]
}

// All that the threads share and change: their bounded mailboxes, the count of messages, and the
// best arrival so far.
//
// A thread comes here once for each batch of work, and does all of its business under one lock.
// Sending never waits. What doesn't fit stays in the sender's outbox, and the sender goes on
// emptying its own mailbox, so two threads with full mailboxes always make room for each other.
part outbox

import masks
import tasks
import ./blocks { BlockSide, Rim, lanes }
import ./forecast { Minute }
import ./lines { Line, counted_from, first_from, only }
import ./owners { Thread, ThreadCount }
import ./paces { far }
import ./sea { Place }
import ./sweeps { Row, earlier, far_row }

pub type Capacity = Int where it >= 1

// What a thread says of its own search. No key that could still matter is below `next_key`.
pub data Progress { deadline: Int, next_key: Int? }

// What a thread is to do next. After `wait`, it sleeps until `is_called`, and then comes back.
pub type Order = work(deadline: Int) | wait | stop

// A thread that isn't `working` has nothing in its inbox. An `idle` one has nothing in its outbox
// either, and nothing useful in its queue. A `blocked` one has a letter for a mailbox that was
// full.
type Activity = working | blocked(on: Thread) | idle

type Desk { mailbox: List<Strip> = [], activity: Activity = :working }

pub type PostOffice {
  limits: MailLimits,
  desks: List<Desk>,
  deadline: Int,
  sent: Int = 0,
  received: Int = 0,
  is_closed: Bool = false,
}
  // A mailbox never holds more candidates than its limit.
  claim every desk in @desks {
    desk.mailbox.sum(strip => strip.candidates()) <= @limits.candidates
  }
  claim every desk in @desks {
    desk.mailbox.size <= @limits.letters and are_within(desk.mailbox, @limits.letter_size)
  }

  // The two counts tell how much mail is in transit.
  claim @sent - @received == @desks.sum(desk => desk.mailbox.size)

  // The search doesn't end while there is mail to read, or while any thread has more to do.
  claim if @is_closed {
    every desk in @desks { desk.mailbox.is_empty() and desk.activity is :idle }
  }

  // There is no deadlock. Until the end, some thread is free to work, and no other waits
  // needlessly.
  claim @is_closed or any desk in @desks { desk.activity is :working }
  claim every desk in @desks {
    desk.activity is :working or has_cause_to_wait(@desks, @limits.letters, desk)
  }

const bell = tasks.Notify.new()

// What wakes a thread that was told to wait.
pub fn bell_of(thread: Thread) -> tasks.Notify { bell.derive(thread) }

pub fn PostOffice.new(threads: ThreadCount, limits: MailLimits, deadline: Int) -> PostOffice {
  claim result.limits == limits

  PostOffice { limits, desks: List.filled(threads, Desk {}), deadline }
}

// Posts letters for as long as they fit, and moves the thread's own mail to its inbox.
pub fn PostOffice.exchange(
  edit self,
  me: Thread,
  progress: Progress,
  edit outbox: Outbox,
  edit inbox: List<Strip>,
) -> Order {
  require inbox.is_empty(), outbox.letter_size <= @limits.letter_size
  claim @limits == old @limits

  // Every letter is still in the outbox, or else has reached the thread that it's for, just once.
  claim @desks.size == old @desks.size
  claim every to in 0..@desks.size {
    (if to == me { inbox } else { [] }) + @desks[to].mailbox + addressed_to(to, outbox.waiting())
      == (old @desks)[to].mailbox + addressed_to(to, (old outbox).waiting())
  }

  // A thread only becomes idle on its own visit, and when it holds nothing that could still matter.
  claim if not old @is_closed {
    (@desks[me].activity is :idle)
      == (inbox.is_empty() and outbox.is_empty() and not has_work(progress, @deadline))
  }

  claim every other in 0..@desks.size {
    if other != me and @desks[other].activity is :idle { (old @desks)[other].activity is :idle }
  }

  // The deadline is the lowest that any thread has reported.
  claim @deadline
    == if old @is_closed { old @deadline } else { min(old @deadline, progress.deadline) }

  claim match result {
    :work(deadline) => deadline == @deadline and @desks[me].activity is :working
    :wait => inbox.is_empty() and not @is_called(me)
    :stop => @is_closed
  }

  if @is_closed { return :stop }
  @deadline = min(@deadline, progress.deadline)
  posted = post(edit @desks, @limits.letters, outbox.waiting())
  outbox.remove_first(posted)
  @sent += posted
  swap(edit inbox, edit @desks[me].mailbox)
  @received += inbox.size

  @desks[me].activity = if not inbox.is_empty() {
    :working
  } else if outbox.waiting().first() is some(letter) {
    :blocked(letter.to)
  } else if progress.next_key is some(key) and key <= @deadline {
    :working
  } else {
    :idle
  }

  prove every desk in @desks {
    desk.mailbox.sum(strip => strip.candidates()) <= @limits.candidates
  }

  @is_closed = @sent == @received and @desks.all(desk => desk.activity is :idle)
  if @is_closed {
    for thread in 0..@desks.size { bell_of(u8(thread)).wake_all() }
    return :stop
  }

  call_back_to_work(edit @desks, @limits.letters)

  // A thread that has mail is working. If none has any, the counts agree and no mailbox is full.
  prove if (every desk in @desks { desk.mailbox.size == 0 }) { @sent == @received }
  if @desks[me].activity is :working { :work(@deadline) } else { :wait }
}

pub fn PostOffice.is_called(self, me: Thread) -> Bool {
  @is_closed or @desks[me].activity is :working
}

spec fn addressed_to(to: Int, letters: [Letter]) -> [Strip] {
  letters.filter(letter => letter.to == to).map(letter => letter.strip)
}

spec fn are_within(strips: [Strip], letter_size: Int) -> Bool {
  every strip in strips { strip.candidates() <= letter_size }
}

spec fn has_cause_to_wait(desks: [Desk], capacity: Int, desk: Desk) -> Bool {
  desk.mailbox.is_empty()
    and if desk.activity is :blocked(on) {
      on < desks.size and desks[on].mailbox.size >= capacity
    } else {
      true
    }
}

pub spec fn has_work(progress: Progress, deadline: Int) -> Bool {
  progress.next_key is some(key) and key <= deadline
}

// Returns the number of letters before the first that doesn't fit. Looking for later ones that do
// would go through a long outbox on every visit, while the other threads wait for the lock.
fn post(edit desks: [Desk], capacity: Capacity, letters: [Letter]) -> Size {
  claim desks.sum(desk => desk.mailbox.size) == (old desks).sum(desk => desk.mailbox.size) + result
  claim result <= letters.size
  claim if letters.get(result) is some(next) {
    next.to < desks.size and desks[next.to].mailbox.size >= capacity
  }

  claim every to in 0..desks.size {
    every strip in desks[to].mailbox {
      (old desks)[to].mailbox.has(strip) or any letter in letters { letter.strip == strip }
    }
  }

  claim every to in 0..desks.size {
    desks[to].activity == (old desks)[to].activity
      and desks[to].mailbox.size <= max(capacity, (old desks)[to].mailbox.size)
      and desks[to].mailbox == (old desks)[to].mailbox + addressed_to(to, letters[..result])
  }

  for posted, letter in letters {
    if desks[letter.to].mailbox.size >= capacity { return posted }
    desks[letter.to].mailbox.push(letter.strip)
  }

  letters.size
}

fn call_back_to_work(edit desks: [Desk], capacity: Capacity) {
  claim desks.sum(desk => desk.mailbox.size) == (old desks).sum(desk => desk.mailbox.size)
  claim every thread in 0..desks.size {
    desks[thread].mailbox == (old desks)[thread].mailbox
      and (desks[thread].activity is :working
        or (desks[thread].activity == (old desks)[thread].activity
          and has_cause_to_wait(desks, capacity, desks[thread])))
      and if (old desks)[thread].activity is :idle and desks[thread].mailbox.is_empty() {
        desks[thread].activity is :idle
      }
  }

  for thread in 0..desks.size {
    if desks[thread].activity is not :working and can_go_on(desks, capacity, thread) {
      desks[thread].activity = :working
      bell_of(u8(thread)).wake_all()
    }
  }
}

fn can_go_on(desks: [Desk], capacity: Capacity, thread: Int) -> Bool {
  not desks[thread].mailbox.is_empty()
    or (desks[thread].activity is :blocked(on) and desks[on].mailbox.size < capacity)
}

// All that the threads share and change: their bounded mailboxes, the count of messages, and the
// best arrival so far.
//
// A thread comes here once for each batch of work, and does all of its business under one lock.
// Sending never waits. What doesn't fit stays in the sender's outbox, and the sender goes on
// emptying its own mailbox, so two threads with full mailboxes always make room for each other.
import tasks
import ./moves { Candidate }
import ./owners { Thread, ThreadCount }

pub type Capacity = Int where it >= 1

pub data Letter { to: Thread, candidate: Candidate }

// What a thread says of its own search. `next_key` is the lowest key in its queue.
pub data Progress { deadline: Int, next_key: Int? }

// What a thread is to do next. After `wait`, it sleeps until `is_called`, and then comes back.
pub type Order = work(deadline: Int) | wait | stop

// A thread that isn't `working` has nothing in its inbox. An `idle` one has nothing in its outbox
// either, and nothing useful in its queue. A `blocked` one has a letter for a mailbox that was
// full.
type Activity = working | blocked(on: Thread) | idle

type Desk { mailbox: List<Candidate> = [], activity: Activity = :working }

pub type PostOffice {
  capacity: Capacity,
  desks: List<Desk>,
  deadline: Int,
  sent: Int = 0,
  received: Int = 0,
  is_closed: Bool = false,
}

const bell = tasks.Notify.new()

// What wakes a thread that was told to wait.
pub fn bell_of(thread: Thread) -> tasks.Notify { bell.derive(thread) }

pub fn PostOffice.new(threads: ThreadCount, capacity: Capacity, deadline: Int) -> PostOffice {
  PostOffice { capacity, desks: List.filled(threads, Desk {}), deadline }
}

// Posts the letters that fit, and moves the thread's own mail to its inbox.
pub fn PostOffice.exchange(
  edit self,
  me: Thread,
  progress: Progress,
  edit outbox: List<Letter>,
  edit inbox: List<Candidate>,
) -> Order {
  require inbox.is_empty()

  if @is_closed { return :stop }
  @deadline = min(@deadline, progress.deadline)
  @sent += post(edit @desks, @capacity, edit outbox)
  swap(edit inbox, edit @desks[me].mailbox)
  @received += inbox.size

  @desks[me].activity = if not inbox.is_empty() {
    :working
  } else if outbox.first() is some(letter) {
    :blocked(letter.to)
  } else if progress.next_key is some(key) and key <= @deadline {
    :working
  } else {
    :idle
  }

  @is_closed = @sent == @received and @desks.all(desk => desk.activity is :idle)
  if @is_closed {
    for thread in 0..@desks.size { bell_of(u8(thread)).wake_all() }
    return :stop
  }

  call_back_to_work(edit @desks, @capacity)
  if @desks[me].activity is :working { :work(@deadline) } else { :wait }
}

pub fn PostOffice.is_called(self, me: Thread) -> Bool {
  @is_closed or @desks[me].activity is :working
}

// Returns the number of letters that fitted. The others stay in the outbox.
fn post(edit desks: [Desk], capacity: Capacity, edit outbox: List<Letter>) -> Int {
  var kept = 0
  for i in 0..outbox.size {
    letter = outbox[i]
    if desks[letter.to].mailbox.size < capacity {
      desks[letter.to].mailbox.push(letter.candidate)
    } else {
      outbox[kept] = letter
      kept += 1
    }
  }

  posted = outbox.size - kept
  outbox.truncate(kept)
  posted
}

fn call_back_to_work(edit desks: [Desk], capacity: Capacity) {
  for thread in 0..desks.size {
    desk = desks[thread]
    should_wake = match desk.activity {
      :working => false
      :blocked(on) => not desk.mailbox.is_empty() or desks[on].mailbox.size < capacity
      :idle => not desk.mailbox.is_empty()
    }

    if should_wake {
      desks[thread].activity = :working
      bell_of(u8(thread)).wake_all()
    }
  }
}

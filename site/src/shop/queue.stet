// The jobs that have been accepted, and aren't done yet.
import ./jobs { Chore }

pub const most_waiting = 12

// The first of the `chores` is under way, or starts with the next frame, and the rest wait behind
// it. It `is_closed` from a refusal until it's empty, since a later job may rely on the refused
// one, as a Roll does on a Heat.
pub type Queue { pub readonly chores: List<Chore> = [], pub readonly is_closed: Bool = false }
  claim @chores.size <= 1 + most_waiting
  claim not (@is_closed and @chores.is_empty())

pub fn Queue.new() -> Queue { Queue {} }

pub fn Queue.is_empty(self) -> Bool { @chores.is_empty() }

pub fn Queue.waiting(self) -> List<Chore> { @chores[min(1, @chores.size)..] }

// Returns whether the job was accepted.
pub fn Queue.add(edit self, chore: Chore) -> Bool {
  claim result == (not old @is_closed and (old @chores).size < 13)
  claim @chores == if result { old @chores + [chore] } else { old @chores }
  claim @is_closed == not result

  if @chores.size > most_waiting { @is_closed = true }
  if not @is_closed { @chores.push(chore) }
  not @is_closed
}

pub fn Queue.finish_first(edit self) {
  require not @is_empty()
  claim @chores == (old @chores)[1..]
  claim @is_closed == (old @is_closed and not @is_empty())

  _ = @chores.remove(0)
  if @chores.is_empty() { @is_closed = false }
}

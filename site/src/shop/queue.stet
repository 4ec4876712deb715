// The jobs that have been accepted, and aren't done yet.
import ../rules/mill { Stop }
import ./jobs { Chore }

pub const most_waiting = 12

// A job that's asked for later has a higher `number`. A roll keeps the `stop` that was set then.
pub data Request { chore: Chore, number: Int, stop: Stop }

// The first of the `requests` is under way, or starts with the next frame, and the rest wait behind
// it. It `is_closed` from a refusal until it's empty, since a later job may rely on the refused
// one, as a Roll does on a Heat. `batch` is the number of the job that last found it empty.
pub type Queue {
  pub readonly requests: List<Request> = [],
  pub readonly is_closed: Bool = false,
  pub readonly batch: Int = 0,
}
  claim @requests.size <= 1 + most_waiting
  claim not (@is_closed and @requests.is_empty())

pub fn Queue.new() -> Queue { Queue {} }

pub fn Queue.is_empty(self) -> Bool { @requests.is_empty() }

pub fn Queue.waiting(self) -> List<Chore> {
  @requests[min(1, @requests.size)..].map(request => request.chore)
}

// Returns whether the job was accepted.
pub fn Queue.add(edit self, request: Request) -> Bool {
  claim result == (not old @is_closed and (old @requests).size < 13)
  claim @requests == if result { old @requests + [request] } else { old @requests }
  claim @is_closed == not result

  if @requests.is_empty() { @batch = request.number }
  if @requests.size > most_waiting { @is_closed = true }
  if not @is_closed { @requests.push(request) }
  not @is_closed
}

// Refuses any more, if jobs are waiting. A lone job may be one that the jeweler left.
pub fn Queue.close_behind_waiting(edit self) {
  claim @requests == old @requests and @is_closed == (old @is_closed or @requests.size > 1)

  if @requests.size > 1 { @is_closed = true }
}

pub fn Queue.finish_first(edit self) {
  require not @is_empty()
  claim @requests == (old @requests)[1..]
  claim @is_closed == (old @is_closed and not @is_empty())

  _ = @requests.remove(0)
  if @requests.is_empty() { @is_closed = false }
}

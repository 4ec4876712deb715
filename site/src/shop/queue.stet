// The jobs that have been accepted and aren't done yet, and all that decides when one is refused.
import ../rules/mill { Stop }
import ./jobs { Chore }

pub const most_waiting = 12

// A job that's asked for later has a higher `number`. A roll keeps the `stop` that was set then.
pub data Request { chore: Chore, number: Int, stop: Stop }

// The first of the `requests` is under way, or starts with the next frame, and the rest wait behind
// it.
// - The jobs from one time that it's empty to the next are a `batch`, numbered as its first job is.
// - `refusals` counts the jobs that were refused behind each batch that had any. Undo leaves it
//   alone, since it can't take back that a job was left out.
// - `lapsed` is how many of this batch's refusals no longer stand.
pub type Queue {
  pub readonly requests: List<Request> = [],
  batch: Int = 0,
  refusals: Map<Int, Int> = Map(),
  lapsed: Int = 0,
}
  claim @requests.size <= 1 + most_waiting
  claim @lapsed <= (@refusals.get(@batch) else 0)

pub fn Queue.new() -> Queue { Queue {} }

pub fn Queue.is_empty(self) -> Bool { @requests.is_empty() }

pub fn Queue.waiting(self) -> List<Chore> {
  @requests[min(1, @requests.size)..].map(request => request.chore)
}

fn Queue.refused_behind(self, batch: Int) -> Int { @refusals.get(batch) else 0 }

// A refusal stands until the queue is empty, since a later job may rely on the refused one, as a
// Roll does on a Heat.
fn Queue.is_closed(self) -> Bool {
  claim not (result and @is_empty())

  not @is_empty() and @refused_behind(@batch) > @lapsed
}

// Returns whether the job was accepted.
pub fn Queue.add(edit self, request: Request) -> Bool {
  claim result == (not old @is_closed() and (old @requests).size < 13)
  claim @requests == if result { old @requests + [request] } else { old @requests }
  claim @is_closed() == not result

  if @is_closed() or @requests.size > most_waiting {
    @refusals.get_or_insert(@batch, 0) += 1
    return false
  }

  if @is_empty() {
    (@batch, @lapsed) = (request.number, @refused_behind(request.number))
  }

  @requests.push(request)
  true
}

pub fn Queue.finish_first(edit self) {
  require not @is_empty()
  claim @requests == (old @requests)[1..]
  claim @is_closed() == (old @is_closed() and not @is_empty())

  _ = @requests.remove(0)
}

// Goes back to the jobs of an `earlier` copy, as Undo and Redo do. A refusal that has come since
// stands if any of them are waiting. It lapses behind a lone job, which the jeweler may have left.
pub fn Queue.bring_back(edit self, earlier: Queue) {
  spec has_refused_since =
    old @refused_behind(earlier.batch) > earlier.refused_behind(earlier.batch)

  require @refused_behind(earlier.batch) >= earlier.refused_behind(earlier.batch)
  claim @requests == earlier.requests and identical(@refusals, old @refusals)
  claim @is_closed() == (earlier.is_closed() or (has_refused_since and @requests.size > 1))

  refused = @refused_behind(earlier.batch)
  is_lapsing = earlier.requests.size == 1 and not earlier.is_closed()
  (@requests, @batch) = (earlier.requests, earlier.batch)
  @lapsed = if is_lapsing { refused } else { earlier.lapsed }
}

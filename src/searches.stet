// The searches that one connection is running. They take turns, a batch at a time, and each ends
// with exactly one line that isn't a choice.
import cores
import json { Json }
import server/listener
import ./choice { Choice, Goal }
import ./refusal { Refusal }
import ./search { Search }
import ./wire

const max_searches = 8

type Outcome = best | impossible | inconclusive | canceled | timed_out

data SearchResult is Json { outcome: Outcome, choices: Int }

type Running { id: Int, search: Search, deadline: MonotonicTime, choices: Int = 0 }

pub type Searches { running: List<Running> }

pub fn Searches.new() -> Searches { Searches { running: [] } }

pub fn Searches.is_empty(self) -> Bool { @running.is_empty() }

pub fn Searches.has(self, id: Int) -> Bool { @running.any(running => running.id == id) }

pub fn Searches.start(edit self, id: Int, goal: Goal, time_limit: Duration) {
  if @running.size >= max_searches {
    fail Refusal { code: :busy, message: "a connection may run {max_searches} searches at once" }
  }

  deadline = Clock.monotonic() + time_limit
  search = cores.compute(() => Search(goal)) else fail listener.EndReason.aborted
  @running.push(Running { id, search, deadline })
}

// Returns the search's last line, or none if it isn't running.
pub fn Searches.cancel(edit self, id: Int) -> Text? {
  position = try @running.find_where(running => running.id == id)
  @running.remove(position).last_line(:canceled)
}

// Gives the next search its turn, on another core. Returns the lines to send, if any.
pub fn Searches.advance(edit self) -> Text {
  if @running.is_empty() { return "" }
  waiting = @running.remove(0)
  if Clock.monotonic() >= waiting.deadline { return waiting.last_line(:timed_out) }

  batch = cores.compute(() => run_batch(waiting)) catch refusal {
    return wire.error_line(waiting.id, refusal)
  }

  (running, found) = batch else fail listener.EndReason.aborted
  var lines = if found is some(choice) { wire.choice_line(running.id, choice) } else { "" }
  match running.search.verdict() {
    none => @running.push(running)
    some(:best) => lines.add(running.last_line(:best))
    some(:impossible) => lines.add(running.last_line(:impossible))
    some(:inconclusive) => lines.add(running.last_line(:inconclusive))
  }

  lines
}

fn run_batch(take running: Running) -> (Running, Choice?) {
  found = running.search.advance()
  if found is not none { running.choices += 1 }
  (running, found)
}

fn Running.last_line(self, outcome: Outcome) -> Text {
  wire.result_line(@id, SearchResult { outcome, choices: @choices })
}

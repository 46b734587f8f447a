// The searches that one connection is running. They take turns, a batch at a time, and each ends
// with exactly one line that isn't a choice.
import cores
import json { Json }
import server/listener
import ./choice { Choice, Goal }
import ./refusal { Refusal }
import ./search { Search }
import ./wire

const max_searches = 8

type Outcome = best | impossible | inconclusive | canceled | timed_out

data SearchResult is Json { outcome: Outcome, choices: Int }

type Ending = result(SearchResult) | error(Refusal)

// What the client is to be told after a search's turn.
pub type Turn { id: Int, choice: Choice? = none, ending: Ending? = none }

pub fn Turn.lines(self) -> Text {
  choice_line = if @choice is some(choice) { wire.choice_line(@id, choice) } else { "" }
  choice_line + match @ending {
    some(:result(result)) => wire.result_line(@id, result)
    some(:error(refusal)) => wire.error_line(@id, refusal)
    none => ""
  }
}

type Running { id: Int, search: Search, deadline: MonotonicTime, choices: Int = 0 }

pub type Searches { running: List<Running> }
  // No two searches have the same id.
  claim every i in 0..@running.size {
    every j in 0..i { @running[i].id != @running[j].id }
  }

pub fn Searches.new() -> Searches { Searches { running: [] } }

pub fn Searches.is_empty(self) -> Bool { @running.is_empty() }

pub fn Searches.has(self, id: Int) -> Bool { @running.any(running => running.id == id) }

spec fn Searches.leaves_others(self, before: Searches, id: Int) -> Bool {
  identical(@running.filter(each => each.id != id), before.running.filter(each => each.id != id))
}

pub fn Searches.start(edit self, id: Int, goal: Goal, time_limit: Duration) {
  proved require not @has(id)

  // The search is either refused or running, and the others are as they were.
  claim @has(id) == succeeds
  claim @leaves_others(old self, id)
  claim every running in @running {
    if running.id == id {
      identical(running.search.goal(), goal) and running.search.best_n is none
    }
  }

  if @running.size >= max_searches {
    fail Refusal { code: :busy, message: "a connection may run {max_searches} searches at once" }
  }

  deadline = Clock.monotonic() + time_limit
  search = cores.compute(() => Search(goal)) else fail listener.EndReason.aborted
  @running.push(Running { id, search, deadline })
}

// Returns the search's last turn, or none if it isn't running.
pub fn Searches.cancel(edit self, id: Int) -> Turn? {
  // That search stops and says so, and no other is touched.
  claim not @has(id) and @leaves_others(old self, id)
  claim (result is not none) == (old self).has(id)
  claim if result is some(turn) { turn.id == id and turn.outcome() == :canceled }

  position = try @running.find_where(running => running.id == id)
  Turn { id, ending: @running.remove(position).ending(:canceled) }
}

// Returns the last turn of each search.
pub fn Searches.cancel_all(edit self) -> List<Turn> {
  // They all stop, and each says so once.
  claim @is_empty() and result.size == (old @running).size
  claim every i, turn in result {
    turn.id == (old @running)[i].id and turn.outcome() == :canceled
  }

  replace(edit @running, [])
    .map(running => Turn { id: running.id, ending: running.ending(:canceled) })
}

// Gives the next search its turn, on another core. It only fails if the connection is ending.
pub fn Searches.advance(edit self) -> Turn {
  require not @is_empty()

  // A search has an ending exactly when it stops running, so it gets one and no more.
  claim if succeeds {
    (old self).has(result.id) and (result.ending is none) == @has(result.id)
  }

  claim if succeeds { @leaves_others(old self, result.id) }

  // What the client is told is true of that search, which carries on from there if it hasn't ended.
  spec next = old @running[0]
  claim if succeeds { result.id == next.id and result.is_true_of(next.search) }
  claim if succeeds and result.ending is none {
    @running.last() is some(after)
      and after.id == next.id
      and after.search.has_found(result.choice, next.search)
  }

  // It's never left running after a refusal, or with nothing to try.
  claim if succeeds and result.ending is none {
    Search.advance never failed
      and @running.last() is some(after)
      and after.search.verdict() is none
  }

  waiting = @running.remove(0)
  if Clock.monotonic() >= waiting.deadline {
    return Turn { id: waiting.id, ending: waiting.ending(:timed_out) }
  }

  (running, turn) = cores.compute(() => run_batch(waiting)) else fail listener.EndReason.aborted
  if turn.ending is none { @running.push(running) }
  turn
}

fn run_batch(take running: Running) -> (Running, Turn) {
  claim result.0.id == running.id and result.1.id == running.id
  claim result.1.is_true_of(running.search)
  claim result.0.search.has_found(result.1.choice, running.search)

  // A search that's refused, or has nothing left to try, ends now and not at its time limit.
  claim (result.1.ending is not none)
    == (Search.advance failed _ or result.0.search.verdict() is not none)

  choice = running.search.advance() catch refusal {
    return (running, Turn { id: running.id, ending: :error(refusal) })
  }

  if choice is not none { running.choices += 1 }
  ending: Ending? = match running.search.verdict() {
    none => none
    some(:best) => running.ending(:best)
    some(:impossible) => running.ending(:impossible)
    some(:inconclusive) => running.ending(:inconclusive)
  }

  (running, Turn { id: running.id, choice, ending })
}

fn Running.ending(self, outcome: Outcome) -> Ending {
  :result(SearchResult { outcome, choices: @choices })
}

spec fn Turn.outcome(self) -> Outcome? {
  if @ending is some(:result(result)) { result.outcome } else { none }
}

// A choice is a better one that meets the goal, and `best` and `impossible` mean what they say.
spec fn Turn.is_true_of(self, before: Search) -> Bool {
  last_n = if @choice is some(choice) { some(choice.margin_n) } else { before.best_n }
  (if @choice is some(choice) { before.may_send(choice) })
    and (if @outcome() == :best { last_n is not none and before.has_nothing_over(last_n) })
    and (if @outcome() == :impossible { last_n is none and before.has_nothing_over(none) })
}

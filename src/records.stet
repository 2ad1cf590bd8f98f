// An arrival, departure or excuse with its corrections, and the rule for which correction wins.
import ./wall_clock { Period, Time }

pub table Kind | with_article: Str | file: Str {
  arrival      | "an arrival"      | "arrivals.csv"
  departure    | "a departure"     | "departures.csv"
  excuse       | "an excuse"       | "excuses.csv"
}

pub const corrections_file = "corrections.csv"

// A correction replaces the record's whole value, or cancels the record if `value` is none.
pub data Correction<T> { id: Text, effective: Time, value: T?, note: Text = "" }

// T is the Time of an arrival or a departure, or an excuse's Period.
pub data Record<T> { id: Text, original: T, note: Text = "", corrections: List<Correction<T>> = [] }

// The highest id breaks a tie. A longer id is higher, so that C10 beats C9.
fn Correction.outranks(self, other: Correction<T>) -> Bool {
  (@effective, @id.char_count(), @id[..]) > (other.effective, other.id.char_count(), other.id[..])
}

// Whether the correction is in effect, and no other in effect is later, or ties with a higher id.
spec fn wins<T>(record: Record<T>, correction: Correction<T>, as_of: Time) -> Bool {
  correction.effective <= as_of and every other in record.corrections {
    not correction.effective < other.effective <= as_of
      and if other.effective == correction.effective {
        other.id.char_count() < correction.id.char_count()
          or (other.id.char_count() == correction.id.char_count() and other.id <= correction.id)
      }
  }
}

// Returns the position of the correction that applies at `as_of`.
pub fn Record.winner(self, as_of: Time) -> Size? {
  claim (result is none) == every correction in @corrections { correction.effective > as_of }
  claim if result is some(at) {
    at < @corrections.size and wins(self, @corrections[at], as_of)
  }

  var best: Size? = none
  for at, correction in @corrections {
    if correction.effective > as_of { continue }
    if best is some(leader) and not correction.outranks(@corrections[leader]) { continue }
    best = at
  }

  best
}

// Returns what the record says at `as_of`, or none if it's canceled.
pub fn Record.current<T: Copy + Equal>(self, as_of: Time) -> T? {
  claim if every correction in @corrections { correction.effective > as_of } { result == @original }

  claim if any correction in @corrections { correction.effective <= as_of } {
    any winner in @corrections { result == winner.value and wins(self, winner, as_of) }
  }

  if @winner(as_of) is some(at) { @corrections[at].value } else { @original }
}

// Whether the record passes as it was first written, or as any correction would have it.
pub fn Record.has_version(self, passes: fn(T) -> Bool) -> Bool {
  passes(@original)
    or @corrections.any(correction => correction.value is some(value) and passes(value))
}

// Whether the records differ only in the order of their corrections, whose ids are all different.
spec fn is_reordering<T: Equal>(a: Record<T>, b: Record<T>) -> Bool {
  a.original == b.original
    and (every correction in a.corrections { b.corrections.has(correction) })
    and (every correction in b.corrections { a.corrections.has(correction) })
    and every first in a.corrections {
      every second in a.corrections { first.id != second.id or first == second }
    }
}

// The same corrections give the same answer in whatever order they were typed in. A generic proof
// would only be checked for Int, so there's one for arrivals and departures, and one for excuses.
pub proof fn movements_ignore_typing_order(a: Record<Time>, b: Record<Time>, as_of: Time) {
  require is_reordering(a, b)
  claim a.current(as_of) == b.current(as_of)
}

pub proof fn excuses_ignore_typing_order(a: Record<Period>, b: Record<Period>, as_of: Time) {
  require is_reordering(a, b)
  claim a.current(as_of) == b.current(as_of)
}

// What became of a correction. The Text is the winner's id.
pub type Outcome = applies | not_yet | overruled(Text) | lost_tie(Text) | repeats(Text)

// Whether the outcome of a correction that lost names the winner, and says truly why it lost.
spec fn is_true_of<T: Equal>(outcome: Outcome, own: Correction<T>, winner: Correction<T>) -> Bool {
  is_tied = own.effective == winner.effective
  match outcome {
    :applies | :not_yet => true
    :overruled(id) => id == winner.id and own.effective < winner.effective
    :lost_tie(id) => id == winner.id and is_tied and own.value != winner.value
    :repeats(id) => id == winner.id and is_tied and own.value == winner.value
  }
}

// Returns an outcome for each correction, in their order.
pub fn Record.outcomes<T: Equal>(self, as_of: Time) -> List<Outcome> {
  claim result.size == @corrections.size
  claim every at, correction in @corrections {
    (result[at] is :not_yet) == (correction.effective > as_of)
  }

  // Just one applies, which is the winner, and each other in effect is compared with it.
  claim if @winner(as_of) is some(won) {
    every at, correction in @corrections {
      (result[at] is :applies) == (at == won)
        and is_true_of(result[at], correction, @corrections[won])
    }
  }

  winner_at = @winner(as_of) else return List.filled(@corrections.size, Outcome.not_yet)
  winner = @corrections[winner_at]
  List.filled_by(@corrections.size, at => {
    correction = @corrections[at]
    if at == winner_at { return Outcome.applies }
    if correction.effective > as_of { return Outcome.not_yet }
    if correction.effective < winner.effective { return Outcome.overruled(winner.id) }
    if correction.value == winner.value {
      Outcome.repeats(winner.id)
    } else {
      Outcome.lost_tie(winner.id)
    }
  })
}

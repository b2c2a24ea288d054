// What becomes of a commercial in a recount, and why.
import ./places { Airing }

// Why a commercial is moved or owed.
pub type Reason =
  | cut_by_join
  | misses_window
  | over_program_limit
  | over_hour_limit(hour: Size)
  | makes_room
  | aired_outside_window(Airing)  // It's owed, though it aired there before the overrun.

pub type Outcome =
  | kept(Airing)  // It has its booking, which may have slid.
  | moved(Airing, Reason)
  | owed(Reason)

// When the commercial is on the air. An owed one has an airing only if it aired outside its window.
pub fn Outcome.airing(self) -> Airing? {
  claim (result is none) == (self is :owed(reason) and reason is not :aired_outside_window(_))

  match self {
    :kept(airing) | :moved(airing, _) | :owed(:aired_outside_window(airing)) => airing
    :owed(_) => none
  }
}

// Why the commercial is out of its place in the original log, if it is.
internal fn Outcome.why_displaced(self) -> Reason? {
  match self {
    :kept(_) | :owed(:aired_outside_window(_)) => none
    :moved(_, reason) | :owed(reason) => reason
  }
}

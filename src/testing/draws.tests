// The small values that generated tests draw.
import ../network { Effect }

// Times in milliseconds. Each use gives its own range.
type Between<least, most> = Int where least <= it <= most
pub type UpTo<most> = Between<0, most>
pub type Lasting<most> = Between<1, most>

// One of up to four servers.
pub type Seat = Int where 0 <= it < 4

// A clock that is as slow as the drift allows, exact, or as fast.
pub type Tilt = Int where -1 <= it <= 1

// What goes wrong with some links. A delay is of `least` to `most` milliseconds.
pub type Harm<least, most> = cut | lose | repeat | delay(Between<least, most>)

pub fn Harm.effect(self) -> Effect {
  match self {
    :cut => :lose(100)
    :lose => :lose(50)
    :repeat => :repeat(100)
    :delay(extra) => :delay(extra)
  }
}

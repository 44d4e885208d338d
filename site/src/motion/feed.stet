// Where the electrons for a tube come from, and how many come in a step.
import shading { sqrt }
import ./dials { Dials }

// At the usual voltage, the transformer sends this many electrons a second into the thickest gas.
const usual_emission: F32 = 29

// The transformer has no end of electrons, but a link only has those that it holds.
pub type Feed = transformer | link(held: Int)

// Draws whole electrons from a feed. `due` is the part of one that the transformer still owes it.
pub type Tap { due: F32 = 0 }

pub fn Tap.new() -> Tap { Tap {} }

pub fn Tap.draw_on(edit self, feed: Feed, dials: Dials, seconds: F32) -> Size {
  if feed is :link(held) { return max(held, 0) }
  @due += usual_emission * dials.drive() / sqrt(dials.density()) * seconds
  count = @due.to_int() else panic("the emission isn't a number")
  @due -= F32(count)
  count
}

// A magnet that's held up to the sign. Its field runs into or out of the wall, so it turns every
// electron the same way, and those that are heading for the anode all end up on one side.
import shading { Vec2, direction, smoothstep }
import ../rules/plasma { Electron }

// The pole that faces the sign.
pub type Pole = north | south

pub data Magnet { point: Vec2, reach: F32, pole: Pole }

// How fast an electron turns right under the magnet, in radians a second.
const strongest_turn: F32 = 4.2

// An electron that's leaving the favored wall is turned harder, and one that's nearing it less. A
// real magnet doesn't do that, but in so small a gas it would block the current more than move it.
const lean: F32 = 0.85

pub fn Pole.opposite(self) -> Pole {
  if self == :north { :south } else { :north }
}

// This falls from 1 under the magnet to 0 at its reach.
pub fn Magnet.strength_at(self, point: Vec2) -> F32 {
  smoothstep(@reach, @reach * 0.5, (point - @point).length())
}

// Turns an electron that's at `point` on the wall. A north pole's field runs into the wall, which
// turns an electron clockwise.
pub fn Magnet.deflect(self, electron: Electron, point: Vec2, seconds: F32) -> Electron {
  claim identical(result, Electron { ..electron, heading: result.heading })

  sense: F32 = if @pole == :north { 1 } else { -1 }
  turn = (sense - lean * electron.heading.y) * strongest_turn * @strength_at(point) * seconds
  if turn == 0 { return electron }
  Electron { ..electron, heading: electron.heading.rotate(direction(turn)) }
}

// The plain atoms of the gas. The tube is ruled into unit squares, and each has room for one atom,
// which jiggles inside it. So an electron only has to look at the square that it's in.
import math { tau }
import random
import shading { Vec2, direction, saturate, vec2 }
import ../tube/tube

pub const lanes = 2 * tube.radius
pub const radius: F32 = 0.27

// An atom is there only while the gas's density is above its `rank`, so that pumping takes atoms
// away evenly. It's also missing from when it's lit or ionized until the time `back_at`.
type Square { center: Vec2, phase: Vec2, rank: F32, back_at: F64 = -1.0 }

// Every atom jiggles by its own mix of two turning `wheels`, which is cheaper than a sine for each.
pub type Atoms {
  squares: List<Square>,
  density: F32 = 0,
  pub readonly time: F64 = 0.0,
  wheels: (Vec2, Vec2) = (vec2(1, 0), vec2(1, 0)),
}

pub fn Atoms.new(length: Size, edit rng: random.Rng) -> Atoms {
  var squares = List<Square>()
  for index in 0..length * lanes {
    (x, y) = rng.float32_pair()
    (turn, rank) = rng.float32_pair()
    corner = vec2(F32(index / lanes), F32(index % lanes - tube.radius))
    squares.push(Square {
      center: corner + vec2(x, y) * 0.6 + 0.2,
      phase: direction(turn * tau),
      rank,
    })
  }

  Atoms { squares }
}

pub fn Atoms.step(edit self, seconds: F32, density: F32) {
  @time += seconds
  @density = density
  @wheels = (direction(F32(@time * 2.3 % tau)), direction(F32(@time * 3.1 % tau)))
}

pub fn Atoms.square_at(self, place: Vec2) -> Size {
  column = place.x.to_int_clamped(0, @squares.size / lanes - 1)
  column * lanes + (place.y + tube.radius).to_int_clamped(0, lanes - 1)
}

// Where a square's atom is, if it has one.
pub fn Atoms.atom_in(self, index: Size) -> Vec2? {
  square = @squares[index]
  if square.rank >= @density or square.back_at > @time { return none }
  square.center + vec2(square.phase.dot(@wheels.0), square.phase.dot(@wheels.1)) * 0.19
}

pub fn Atoms.take_away(edit self, index: Size, seconds: F32) {
  @squares[index].back_at = @time + seconds
}

// This rises from 0 to 1 once an atom has come back, so that it can be faded in.
pub fn Atoms.settled(self, index: Size) -> F32 {
  saturate(F32(@time - @squares[index].back_at) * 3)
}

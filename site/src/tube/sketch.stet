// A tube that someone is in the middle of bending.
import shading { Vec2 }
import ./bending
import ./tube { Allowance, Tube }

// A hand's tremor is smaller than this, and is ignored.
const least_move: F32 = 2

// The tube starts a new sign, or is added to the one that hangs.
pub type Purpose = new_sign | addition

// `glass` is none until the line is long enough for a tube.
pub type Sketch {
  pub readonly purpose: Purpose,
  allowance: Allowance,
  pub readonly line: List<Vec2> = [],
  pub readonly glass: Tube? = none,
}

pub fn Sketch.new(purpose: Purpose = :new_sign, allowance: Allowance = tube.longest) -> Sketch {
  Sketch { purpose, allowance }
}

pub fn Sketch.wipe(edit self) { (@line, @glass) = ([], none) }

pub fn Sketch.extend(edit self, point: Vec2) {
  if @percent_left() == 0 { return }
  if @line.last() is some(last) and (point - last).length() < least_move { return }
  @line.push(point)
  @glass = bending.bend(@line, allowance: @allowance)
}

// This is a share of a whole sign's glass.
pub fn Sketch.percent_left(self) -> Int {
  used = @glass?.length() else 0
  ((@allowance - used) * 100).ceil_div(tube.longest)
}

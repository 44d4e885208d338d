// A tube that someone is in the middle of bending.
import shading { Vec2 }
import ./bending
import ./tube { Tube }

// A hand's tremor is smaller than this, and is ignored.
const least_stroke: F32 = 2

// `glass` is none until the line is long enough for a tube.
pub type Sketch { pub readonly line: List<Vec2> = [], pub readonly glass: Tube? = none }

pub fn Sketch.new() -> Sketch { Sketch {} }

pub fn Sketch.extend(edit self, point: Vec2) {
  if @percent_left() == 0 { return }
  if @line.last() is some(last) and (point - last).length() < least_stroke { return }
  @line.push(point)
  @glass = bending.bend(@line)
}

pub fn Sketch.percent_left(self) -> Int {
  used = @glass?.length() else 0
  ((tube.longest - used) * 100).ceil_div(tube.longest)
}

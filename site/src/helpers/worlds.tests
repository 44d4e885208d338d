// Working a World without the page.
import shading { Vec2, vec2 }
import ../motion/dials { Dials }
import ../world { Pace, World }
import ./samples

pub const hairpin = samples.bent([vec2(0, 0), vec2(0, 100), vec2(24, 100), vec2(24, 0)])

// A scribble is kept to four points, so that its tube is quick to run.
pub type Scribble = List<(i8, i8)> where it.size <= 4

pub fn run(edit world: World, steps: Int, dials: Dials = Dials {}, pace: Pace = :normal) {
  for _ in 0..steps { world.step(dials, pace) }
}

pub fn sketch_line(edit world: World, line: [Vec2]) {
  for uv in line {
    world.move_tool(uv)
    world.extend_line()
  }
}

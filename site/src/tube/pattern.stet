// The line that a person's own tube was bent along, in the form that's saved in their browser.
import json { Json }
import shading { Vec2, vec2 }
import ./bending
import ./tube { Tube }

pub data Mark { x: F32, y: F32 }
pub Mark is Json

pub data Pattern { marks: List<Mark> = [] }
pub Pattern is Json

pub fn Pattern.of(line: [Vec2]) -> Pattern {
  Pattern { marks: line.map(point => Mark { x: point.x, y: point.y }) }
}

pub fn Pattern.tube(self) -> Tube? { bending.bend(@marks.map(mark => vec2(mark.x, mark.y))) }

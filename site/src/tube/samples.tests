// Tubes for other modules' tests.
import shading { Vec2, vec2 }
import ./bending
import ./tube { Tube }

pub fn bent(line: [Vec2]) -> Tube { bending.bend(line) else panic("the line is too short") }

// Its places and its points are the same.
pub fn straight(length: F32) -> Tube { bent([vec2(0, 0), vec2(length, 0)]) }

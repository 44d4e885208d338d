// Tubes for other modules' tests.
import shading { Vec2, vec2 }
import ../rules/gas { Gas }
import ../tube/bending
import ../tube/layout { Layout, Part }
import ../tube/tube { Tube }

pub fn bent(line: [Vec2]) -> Tube { bending.bend(line) else panic("the line is too short") }

// Its places and its points are the same.
pub fn straight(length: F32) -> Tube { bent([vec2(0, 0), vec2(length, 0)]) }

pub fn part(line: [Vec2], gas: Gas = :neon) -> Part { Part { line, shape: bent(line), gas } }

pub fn sign_of(parts: [Part]) -> Layout { Layout.of(parts) else panic("they don't make a sign") }

// Straight tubes of these lengths and gases, which start at x = 0, each 100 below the last.
pub fn rows(tubes: [(F32, Gas)]) -> Layout {
  sign_of(List.filled_by(tubes.size, row => {
    ((length, gas), y) = (tubes[row], F32(row) * 100)
    part([vec2(0, y), vec2(length, y)], gas: gas)
  }))
}

// A sign of one tube, for a test that has no use for its line.
pub fn alone(take shape: Tube, gas: Gas = :neon) -> Layout { Layout(Part { line: [], shape, gas }) }

// A person's own sign, in the form that's saved in their browser.
import json { Json }
import shading { vec2 }
import ../rules/gas { Gas }
import ./bending
import ./layout { Layout, Part }
import ./tube { Allowance }

pub data Mark { x: F32, y: F32 }
pub Mark is Json

// The line that one tube was bent along. It may go on past where the glass ran out, so the tube's
// `length` is kept too, or it would grow once another tube was removed.
pub data Stroke { marks: List<Mark>, length: Allowance, gas: Gas }
pub Stroke is Json

pub data Pattern { strokes: List<Stroke> = [] }

pub Pattern is Json {
  is_saved = true
  version = 2
  fn upgrade(take old: PatternV1) -> Pattern {
    Pattern { strokes: [Stroke { marks: old.marks, length: tube.longest, gas: :neon }] }
  }
}

// This is from when a sign was one tube, and its gas wasn't kept.
data PatternV1 { marks: List<Mark> = [] }
pub PatternV1 is Json

pub fn Pattern.of(sign: Layout) -> Pattern {
  Pattern {
    strokes: sign.parts.map(part => Stroke {
      marks: part.line.map(point => Mark { x: point.x, y: point.y }),
      length: part.shape.length(),
      gas: part.gas,
    }),
  }
}

// This is none unless every stroke makes a tube, and the tubes make a sign.
pub fn Pattern.layout(self) -> Layout? {
  var parts = List<Part>()
  for stroke in @strokes {
    line = stroke.marks.map(mark => vec2(mark.x, mark.y))
    shape = try bending.bend(line, allowance: stroke.length)
    parts.push(Part { line, shape, gas: stroke.gas })
  }

  Layout.of(parts)
}

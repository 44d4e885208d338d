import ../helpers/samples
import ./signs { Sign }

fn saved_and_opened(sign: Layout) -> Layout? {
  json.decode_saved<Pattern>(json.encode(Pattern.of(sign))).layout()
}

type Scribbles = List<(List<(i8, i8)>, Gas)> where it.size <= 9

test "a saved pattern gives exactly the tubes that were bent, in order and with their gases" (
  scribbles: Scribbles,
) {
  set_time_limit(5m)
  var sign = Sign.straight.layout(:helium)
  for (scribble, gas) in scribbles {
    line = scribble.map(((x, y)) => vec2(F32(x), F32(y)) / 0.7)
    part = Part { line, shape: bending.bend(line, allowance: sign.glass_left()) else continue, gas }
    if sign.obstacle() is none { sign.add(part) }
  }

  expect saved_and_opened(sign) == sign
}

test "a tube that was cut off doesn't grow when another is removed" {
  var sign = Sign.cocktail.layout(:neon)
  line = [vec2(0, 0), vec2(5000, 0)]
  shape = bending.bend(line, allowance: sign.glass_left()) else never
  sign.add(Part { line, shape, gas: :argon })
  sign.remove(0)
  expect saved_and_opened(sign)?.parts.map(part => part.shape.length()) == [896]
}

test "a tube that was saved before signs had several opens as one tube of neon" {
  saved = json.decode_saved<Pattern>(`{"marks":[{"x":0,"y":0},{"x":100,"y":0}]}`)
  expect saved.layout() == samples.rows([(100, :neon)])
}

test "a pattern of no tubes, too many or too much glass makes no sign" {
  (count, length, is_sign) =
    each((0, 100, false), (8, 300, true), (9, 100, false), (8, 304, false), (1, 60, false))
  stroke = Stroke { marks: [Mark { x: 0, y: 0 }, Mark { x: 400, y: 0 }], length, gas: :neon }
  expect (Pattern { strokes: List.filled(count, stroke) }.layout() is not none) == is_sign
}

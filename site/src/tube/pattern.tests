test "a saved pattern gives exactly the tube that was bent" (scribble: List<(i8, i8)>) {
  line = scribble.map(((x, y)) => vec2(F32(x), F32(y)) / 0.7)
  expect json.decode<Pattern>(json.encode(Pattern.of(line))).tube() == bending.bend(line)
}

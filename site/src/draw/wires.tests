import ../motion/dials { Dials }
import ../tube/samples

test "a wire ends up hanging down, whichever way it starts" {
  points = path(Vec2.zero(), each(vec2(1, 0), vec2(-1, 0), vec2(0, 1), vec2(0, -1)))
  expect points[pieces_per_wire].y > 1800
}

test "the beads move toward the tube as electrons flow in, and away as they flow out" {
  line = [vec2(0, 0), vec2(0, 10), vec2(0, 30)]
  expect pieces(line, 5).map(piece => piece.start) == [1.75, 11.75]
  expect pieces(line, -5).map(piece => piece.start) == [5.25, 15.25]
}

test "each wire's beads show its own count of electrons" {
  var lit = Discharge(samples.straight(100), :neon, 1)
  for _ in 0..120 { lit.step(Dials {}, 1.0 / 60.0) }
  (notches_in, notches_out) = (lit.plasma.in_by_cathode % 20, lit.plasma.out_by_anode % 20)
  expect notches_in != notches_out and notches_in % 10 != 0 and notches_out % 10 != 0

  all = both_wires(lit)
  (at_cathode, at_anode) = (all[0], all[pieces_per_wire])
  expect at_cathode.from.x < 0 and at_cathode.start.is_near(F32(notches_in) * 0.35, 0.001)
  expect at_anode.from.x > 100 and at_anode.start.is_near(7 - F32(notches_out) * 0.35, 0.001)
}

import ../helpers/samples
import ../motion/dials { Dials }

test "a wire ends up hanging down, whichever way it starts" {
  points = path(terminal(Vec2.zero(), each(vec2(1, 0), vec2(-1, 0), vec2(0, 1), vec2(0, -1))))
  expect points[pieces_per_wire].y > 1800
}

test "the beads move toward the tube as electrons flow in, and away as they flow out" {
  line = [vec2(0, 0), vec2(0, 10), vec2(0, 30)]
  expect pieces(line, 5).map(piece => piece.start) == [1.75, 11.75]
  expect pieces(line, -5).map(piece => piece.start) == [5.25, 15.25]
}

test "each wire's beads show its own count of electrons" {
  var circuit = Circuit(samples.rows([(100, :neon)]))
  for _ in 0..120 { circuit.step(Dials {}, 1.0 / 60.0) }
  discharge = circuit.discharges[0]
  (notches_in, notches_out) =
    (discharge.plasma.in_by_cathode % 20, discharge.plasma.out_by_anode % 20)
  expect notches_in != notches_out and notches_in % 10 != 0 and notches_out % 10 != 0

  [at_cathode, at_anode] = all_wires(circuit).map(wire => wire[0]) else never
  expect at_cathode.from.x < 0 and at_cathode.start.is_near(F32(notches_in) * 0.35, 0.001)
  expect at_anode.from.x > 100 and at_anode.start.is_near(7 - F32(notches_out) * 0.35, 0.001)
}

fn runs_between(wire: [Piece], from: Vec2, to: Vec2) -> Bool {
  (wire[0].from - from).length() < 0.01 and (wire[wire.size - 1].to - to).length() < 0.01
}

test "four tubes have three links and two wires to the transformer, and a removal joins the gap" {
  var sign = samples.rows([(100, :neon), (64, :neon), (80, :neon), (120, :argon)])
  [feed, first, second, third, back] = all_wires(Circuit(sign)) else panic("not five wires")
  expect feed[0].from == vec2(-20, 0) and feed[pieces_per_wire - 1].to.y > 1800
  expect runs_between(first, vec2(-20, 100), vec2(120, 0))
  expect runs_between(second, vec2(-20, 200), vec2(84, 100))
  expect runs_between(third, vec2(-20, 300), vec2(100, 200))
  expect back[0].from == vec2(140, 300) and back[pieces_per_wire - 1].to.y > 1800

  sign.remove(1)
  wires = all_wires(Circuit(sign))
  expect wires.size == 4 and runs_between(wires[1], vec2(-20, 200), vec2(120, 0))
}

test "a link's beads move toward its cathode with each electron that passes" {
  var circuit = Circuit(samples.rows([(100, :neon), (100, :neon)]))
  for _ in 0..200 { circuit.step(Dials {}, 1.0 / 60.0) }
  [from_transformer, passed] =
    circuit.discharges.map(discharge => discharge.plasma.given_off % 20) else never
  expect passed != from_transformer and passed % 10 != 0
  expect all_wires(circuit)[1][0].start.is_near(F32(passed) * 0.35, 0.001)
}

test "the beads keep moving on both sides of a tube that's off, unless every tube is" {
  var circuit = Circuit(samples.rows([(100, :neon), (100, :neon), (100, :neon)]))
  is_middle_on = each(true, false)
  for index, is_on in [false, is_middle_on, false] { circuit.switch(index, is_on) }
  for _ in 0..200 { circuit.step(Dials {}, 1.0 / 60.0) }
  expect all_wires(circuit).map(wire => wire[0].start > 0) == List.filled(4, is_middle_on)
}

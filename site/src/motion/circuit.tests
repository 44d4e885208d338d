import shading { vec2 }
import ../helpers/samples
import ../rules/gas { Gas }
import ../rules/plasma { Surface }
import ../tube/signs { Sign }
import ./flight
import ./walls

const tick: F32 = 1.0 / 60.0

fn run(edit circuit: Circuit, seconds: Int, dials: Dials = Dials {}) {
  for _ in 0..seconds * 60 { circuit.step(dials, tick) }
}

// How many atoms glow in each tube, on average over the next `seconds`.
fn glows_over(edit circuit: Circuit, seconds: Int) -> List<Int> {
  var totals = List.filled(circuit.discharges.size, 0)
  for _ in 0..seconds * 60 {
    circuit.step(Dials {}, tick)
    for index, discharge in circuit.discharges { totals[index] += discharge.plasma.glows.size }
  }

  totals.map(total => total / (seconds * 60))
}

// The same for a new sign, from 15 to 30 seconds.
fn mean_glows(sign: Layout) -> List<Int> {
  var circuit = Circuit(sign)
  run(edit circuit, 15)
  glows_over(edit circuit, 15)
}

test "six tubes in series each have at least a third of the glow that they would alone" {
  set_time_limit(5m)
  gases: List<Gas> = [:neon, :argon, :helium, :krypton, :neon, :argon]
  sign = samples.rows(gases.map(gas => (F32(25 * 2 * 8), gas)))
  in_series = mean_glows(sign)
  for index, part in sign.parts {
    alone = mean_glows(Layout(part))[0]
    expect alone > 30 and 3 * in_series[index] >= alone
  }
}

// This test and the next pin the simulation's figures, so that no change to it goes unnoticed.
test "one tube of argon reaches exactly these counts, through a power cut and a turn of the dials" {
  var circuit = Circuit(samples.rows([(240, :argon)]))
  for (dials, seconds) in [
    (Dials {}, 6),
    (Dials { is_on: false }, 2),
    (Dials { voltage: 150, pressure: 6 }, 4),
  ] {
    for _ in 0..seconds * 60 { circuit.step(dials, tick) }
  }

  argon = circuit.discharges[0].plasma
  expect [argon.electrons.size, argon.in_by_cathode, argon.out_by_anode, argon.work]
    == [495, 531, 80, 16_596_971_762]
}

test "with every tube switched on, the martini reaches exactly these counts through a power cut" {
  set_time_limit(2m)
  var circuit = Circuit(Sign.martini.layout(:neon))
  for step in 0..12 * 60 {
    circuit.step(Dials { is_on: not (6 * 60 <= step < 8 * 60) }, tick)
  }

  figures = circuit.discharges.map(discharge => {
    contents = discharge.plasma
    (contents.electrons.size, contents.in_by_cathode, contents.out_by_anode, contents.work)
  })

  expect figures
    == [(907, 359, 79, 42_376_655_574), (150, 79, 72, 5_506_856_941), (112, 72, 95, 7_992_095_357)]
}

test "switching on sparks every tube, and only the first cathode has a supply of its own" {
  var circuit = Circuit(samples.rows([(100, :neon), (200, :argon), (64, :helium)]))
  circuit.step(Dials {}, 0.001)
  expect circuit.discharges.map(discharge => discharge.plasma.electrons.size) == [50, 100, 32]
  for _ in 0..3 { circuit.step(Dials {}, tick) }
  expect circuit.discharges.map(discharge => discharge.plasma.given_off) == [1, 0, 0]
}

test "the voltage is the sum of what each tube would take alone" {
  circuit = Circuit(samples.rows([(240, :neon), (240, :krypton)]))
  expect circuit.volts(Dials {}).is_near(155.1 + 100.4, 0.1)
}

test "a strike of 14 eV lights an atom in a tube of argon, and not in the neon before it" {
  var circuit = Circuit(samples.rows([(100, :neon), (100, :argon)]))
  for edit struck in circuit.discharges { discharge.strike_with(edit struck, 14_000_000) }
  expect circuit.discharges.map(discharge => discharge.plasma.glows.size) == [0, 1]
}

// ## Switching one tube off

// The martini's tubes.
const glass = 0
const olive = 1
const stick = 2

fn martini_after(seconds: Int) -> Circuit {
  var circuit = Circuit(Sign.martini.layout(:neon))
  run(edit circuit, seconds)
  circuit
}

fn glows(circuit: Circuit) -> List<Int> {
  circuit.discharges.map(discharge => discharge.plasma.glows.size)
}

fn whole_volts(circuit: Circuit, dials: Dials = Dials {}) -> Int {
  circuit.volts(dials).round().to_int_clamped()
}

// How many electrons a spark frees in each tube in the next step. That step takes no time, so none
// lands or strikes.
fn sparks(edit circuit: Circuit, dials: Dials = Dials {}) -> List<Int> {
  before = circuit.discharges.map(
    discharge => discharge.plasma.electrons.size - discharge.plasma.given_off
  )
  circuit.step(dials, 0)
  List.filled_by(before.size, index => {
    after = circuit.discharges[index].plasma
    after.electrons.size - after.given_off - before[index]
  })
}

test "the martini's stick goes dark and the rest stay lit, and then it alone gets a spark" {
  set_time_limit(5m)
  var circuit = martini_after(20)
  (volts, balance) = (whole_volts(circuit), circuit.balance())
  circuit.switch(stick, false)
  expect (volts, whole_volts(circuit)) == (684, 586) and circuit.balance() == balance
  expect sparks(edit circuit) == [0, 0, 0] and glows(circuit)[stick] > 0
  run(edit circuit, 3)
  expect glows(circuit)[stick] == 0

  run(edit circuit, 27)
  means = glows_over(edit circuit, 30)
  expect means[glass] >= 240 and means[olive] >= 22

  // No store of electrons has built up in front of the stick, to flood it.
  expect circuit.held_for(stick) < 5
  circuit.switch(stick, true)
  expect whole_volts(circuit) == 684 and sparks(edit circuit) == [0, 0, 76]
  run(edit circuit, 10)
  expect glows(circuit)[stick] > 10
}

test "with each tube off the voltage falls, and with all off no dial lights anything" {
  set_time_limit(2m)
  var circuit = martini_after(10)
  for (index, volts) in [(stick, 586), (olive, 509), (glass, 0)] {
    circuit.switch(index, false)
    expect whole_volts(circuit) == volts
  }

  run(edit circuit, 3)
  for _ in 0..3 * 60 {
    expect glows(circuit) == [0, 0, 0]
    circuit.step(Dials { voltage: 150 }, tick)
  }

  for (index, volts) in [(glass, 509), (olive, 586)] {
    circuit.switch(index, true)
    expect whole_volts(circuit) == volts
  }
}

test "the power only sparks the tubes that are switched on, and a tube's spark waits for it" {
  set_time_limit(2m)
  cut = Dials { is_on: false }
  var circuit = martini_after(5)
  circuit.switch(stick, false)
  run(edit circuit, 5, dials: cut)
  expect sparks(edit circuit) == [562, 92, 0] and not circuit.is_switched_on(stick)

  run(edit circuit, 1, dials: cut)
  circuit.switch(stick, true)
  expect whole_volts(circuit, dials: cut) == 0 and sparks(edit circuit, dials: cut) == [0, 0, 0]
  expect sparks(edit circuit) == [562, 92, 76]
}

test "switching off every tube is just like cutting the power, at every step" {
  set_time_limit(5m)
  sign = each(Sign.cocktail, Sign.martini).layout(:neon)
  var by_switch = Circuit(sign), by_power = Circuit(sign)
  for (is_on, seconds) in [(true, 12), (false, 5), (true, 5)] {
    for index in 0..sign.parts.size { by_switch.switch(index, is_on) }
    for _ in 0..seconds * 60 {
      by_switch.step(Dials {}, tick)
      by_power.step(Dials { is_on }, tick)
      for index, discharge in by_switch.discharges {
        expect discharge.plasma == by_power.discharges[index].plasma
        expect by_switch.inflow(index) == by_power.inflow(index)
      }

      expect by_switch.balance() == by_power.balance()
    }
  }
}

fn expect_half_of_glow(circuit: Circuit, off: [Int], seconds: Int) {
  var all_on = copy circuit, some_off = copy circuit
  for index in off { some_off.switch(index, false) }
  for _ in 0..2 {
    (usual, kept) = (glows_over(edit all_on, seconds), glows_over(edit some_off, seconds))
    for index in 0..usual.size {
      expect off.has(index) or 2 * kept[index] >= usual[index] > 10
    }
  }
}

test "whichever of the martini's tubes are off, the rest keep half of their glow for two minutes" {
  set_time_limit(10m)
  off: List<Int> = each([glass], [olive], [stick], [glass, olive], [glass, stick], [olive, stick])
  expect_half_of_glow(martini_after(20), off, 60)
}

// Helium passes on more electrons than it's fed, and argon fewer, so this is the worst kind of sign
// that has been found.
test "a short tube keeps half of its glow without the long one of helium that fed it" {
  set_time_limit(10m)
  tubes = List.filled(6, (F32(200), Gas.argon)) + [(F32(1100), Gas.helium), (F32(72), Gas.argon)]
  var circuit = Circuit(samples.rows(tubes))
  run(edit circuit, 3)
  expect_half_of_glow(circuit, [6], 60)
}

test "switching a tube off and on, slowly or quickly, never puts out those after it" {
  set_time_limit(5m)
  (index, period) = (each(glass, olive), each(10, 15 * 60))
  var circuit = martini_after(10)
  for step in 0..45 * 60 {
    circuit.switch(index, step >= 30 * 60 or step / period % 2 == 1)
    circuit.step(Dials {}, tick)
    for other, count in glows(circuit) { expect other == index or count > 0 }
  }
}

// ## A second set of books for the links

// How many electrons and how many ions reached an electrode in a step. This goes by where each one
// was heading, and not by the wires' counts.
fn arrivals(before: Discharge, after: Discharge, dials: Dials, end: Surface) -> (Int, Int) {
  (shape, slices) = (before.tube, after.field.slices)
  electrons = before.plasma.electrons.count(electron => {
    push = slices[shape.slice_at(electron.at.x)].push
    walls.surface_at(shape, flight.fly(electron, shape, push, tick).at) == end
  })

  ions = before.plasma.ions.count(ion => {
    here = slices[shape.slice_at(ion.at.x)]
    walls.surface_at(shape, flight.drift(ion, here, dials.density(), tick).at) == end
  })

  (electrons, ions)
}

// `links` has what each link should hold.
fn audited_step(edit circuit: Circuit, edit links: [Int], dials: Dials, magnet: Magnet? = none) {
  (before, fed_before) = (copy circuit.discharges, circuit.switches[0].bypassed)
  circuit.step(dials, tick, magnet: magnet)
  after = circuit.discharges
  is_lit = circuit.switches.map(switch => dials.is_on and switch.is_on)

  // These go round the tube before each link. The first tube's come from the transformer.
  var going_round = circuit.switches[0].bypassed - fed_before
  expect 0 <= going_round <= (if is_lit.has(true) and not is_lit[0] { 2 } else { 0 })
  for index in 1..after.size {
    edit held = links[index - 1]
    passed_on = if is_lit.has(true) and held > 0 { held } else { 0 }
    given_off = after[index].plasma.given_off - before[index].plasma.given_off
    expect given_off == (if is_lit[index] { passed_on } else { 0 })

    (taken, at_anode) = arrivals(before[index - 1], after[index - 1], dials, :anode)
    (fell_back, at_cathode) = arrivals(before[index], after[index], dials, :cathode)
    held += taken + going_round + fell_back - passed_on - at_anode - at_cathode
    going_round = passed_on - given_off
    expect circuit.held_for(index) == held
  }

  balance = circuit.balance()
  expect balance.gas + balance.glass + balance.wires == 0
  expect balance.wires == circuit.inflow(0) - circuit.outflow(after.size - 1) - links.sum()
}

fn audited_run(edit circuit: Circuit, edit links: [Int], dials: Dials, seconds: Int) {
  for _ in 0..seconds * 60 { audited_step(edit circuit, edit links, dials) }
}

test "a link keeps its electrons while the power is off, and gives them off when it's back" {
  var circuit = Circuit(samples.rows([(64, :neon), (100, :argon)])), links = [0]
  audited_run(edit circuit, edit links, Dials {}, 10)
  audited_run(edit circuit, edit links, Dials { is_on: false }, 3)
  (kept, before) = (circuit.held_for(1), circuit.discharges[1].plasma.given_off)
  audited_step(edit circuit, edit links, Dials {})
  expect kept > 20 and circuit.discharges[1].plasma.given_off == before + kept
}

test "the martini's books balance at every step of a minute, through a magnet and a power cut" {
  set_time_limit(5m)
  var circuit = Circuit(Sign.martini.layout(:neon)), links = [0, 0]
  on_olive = Magnet { point: vec2(0, -60), reach: 100, pole: :north }
  for step in 0..60 * 60 {
    dials = Dials { is_on: not (20 * 60 <= step < 25 * 60) }
    magnet = if 10 * 60 <= step < 40 * 60 { on_olive } else { none }
    audited_step(edit circuit, edit links, dials, magnet: magnet)
  }

  expect circuit.discharges.all(
    discharge => discharge.plasma.glows.size > 10 and discharge.plasma.given_off > 500
  )
}

// In each turn, a tube's switch is thrown and the dials are set.
type Turns = List<(u8, Dials)> where it.size <= 8

test "however the switches and dials are used, a tube that's off runs as if it had no power" (
  turns: Turns,
) {
  set_time_limit(5m)
  var circuit = Circuit(samples.rows([(64, :neon), (64, :argon), (64, :helium)])), links = [0, 0]
  audited_run(edit circuit, edit links, Dials {}, 2)
  for (number, dials) in turns {
    circuit.switch(number % 3, not circuit.is_switched_on(number % 3))
    var unpowered = copy circuit.discharges
    audited_run(edit circuit, edit links, dials, 1)
    for index, discharge in circuit.discharges {
      if circuit.is_switched_on(index) { continue }
      for _ in 0..60 { unpowered[index].step(Dials { ..dials, is_on: false }, tick) }
      expect discharge.plasma == unpowered[index].plasma
      expect discharge.field.slices.all(slice => slice.push == 0)
    }
  }
}

test "ions at either end leave a link short, and it gives off none until that's made up" {
  (index, along) = each((0, F32(64.1)), (1, F32(-0.1)))
  var circuit = Circuit(samples.rows([(64, :neon), (100, :argon)])), links = [0]
  circuit.switch(0, each(true, false))
  for _ in 0..5 {
    discharge.carry_ion_to(edit circuit.discharges[index], along)
  }

  audited_step(edit circuit, edit links, Dials {})
  expect circuit.held_for(1) == -5

  audited_run(edit circuit, edit links, Dials {}, 5)
  expect circuit.discharges[1].plasma.given_off > 0
}

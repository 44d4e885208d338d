import shading { vec2 }
import ../rules/gas { Gas }
import ../rules/plasma { Surface }
import ../tube/samples
import ../tube/signs { Sign }
import ./flight
import ./walls

const tick: F32 = 1.0 / 60.0

// How many atoms glow in each tube, on average from 15 to 30 seconds.
fn mean_glows(sign: Layout) -> List<Int> {
  var circuit = Circuit(sign), totals = List.filled(sign.parts.size, 0)
  for step in 0..30 * 60 {
    circuit.step(Dials {}, tick)
    if step < 15 * 60 { continue }
    for index, lit in circuit.discharges { totals[index] += lit.plasma.glows.size }
  }

  totals.map(total => total / (15 * 60))
}

test "six tubes in series each have at least a third of the glow that they would alone" {
  set_time_limit(5m)
  gases: List<Gas> = [:neon, :argon, :helium, :krypton, :neon, :argon]
  sign = samples.rows(gases.map(gas => (F32(25 * 2 * 8), gas)))
  in_series = mean_glows(sign)
  for index, part in sign.parts {
    alone = mean_glows(Layout(part))[0]
    expect alone > 30 and 3 * in_series[index] >= alone
  }
}

test "a single tube lights just as it did before there were links" {
  var circuit = Circuit(samples.rows([(240, :argon)]))
  for (dials, seconds) in [
    (Dials {}, 6),
    (Dials { is_on: false }, 2),
    (Dials { voltage: 150, pressure: 6 }, 4),
  ] {
    for _ in 0..seconds * 60 { circuit.step(dials, tick) }
  }

  lit = circuit.discharges[0].plasma
  expect [lit.electrons.size, lit.in_by_cathode, lit.out_by_anode, lit.work]
    == [495, 531, 80, 16_596_971_762]
}

test "the martini lights just as it did before its tubes had switches" {
  set_time_limit(2m)
  var circuit = Circuit(Sign.martini.layout(:neon))
  for step in 0..12 * 60 {
    circuit.step(Dials { is_on: not (6 * 60 <= step < 8 * 60) }, tick)
  }

  figures = circuit.discharges.map(lit => {
    (lit.plasma.electrons.size, lit.plasma.in_by_cathode, lit.plasma.out_by_anode, lit.plasma.work)
  })

  expect figures
    == [(907, 359, 79, 42_376_655_574), (150, 79, 72, 5_506_856_941), (112, 72, 95, 7_992_095_357)]
}

test "switching on sparks every tube, and only the first cathode has a supply of its own" {
  var circuit = Circuit(samples.rows([(100, :neon), (200, :argon), (64, :helium)]))
  circuit.step(Dials {}, 0.001)
  expect circuit.discharges.map(lit => lit.plasma.electrons.size) == [50, 100, 32]
  for _ in 0..3 { circuit.step(Dials {}, tick) }
  expect circuit.discharges.map(lit => lit.plasma.given_off) == [1, 0, 0]
}

test "the voltage is the sum of what each tube would take alone" {
  circuit = Circuit(samples.rows([(240, :neon), (240, :krypton)]))
  expect circuit.volts(Dials {}).is_near(155.1 + 100.4, 0.1)
}

test "a strike of 14 eV lights an atom in a tube of argon, and not in the neon before it" {
  var circuit = Circuit(samples.rows([(100, :neon), (100, :argon)]))
  for edit lit in circuit.discharges { discharge.strike_with(edit lit, 14_000_000) }
  expect circuit.discharges.map(lit => lit.plasma.glows.size) == [0, 1]
}

// ## A second set of books for the links

// How many electrons and how many ions reached an electrode in a step. This goes by where each one
// was heading, and not by the wires' counts.
fn arrivals(before: Discharge, after: Discharge, dials: Dials, end: Surface) -> (Int, Int) {
  (shape, slices) = (before.tube, after.field.slices)
  electrons = before.plasma.electrons.count(electron => {
    push = slices[shape.slice_at(electron.at.x)].push
    walls.surface_at(shape, flight.fly(electron, shape, push, tick).at) == end
  })

  ions = before.plasma.ions.count(ion => {
    here = slices[shape.slice_at(ion.at.x)]
    walls.surface_at(shape, flight.drift(ion, here, dials.density(), tick).at) == end
  })

  (electrons, ions)
}

// `links` has what each link should hold.
fn audited_step(edit circuit: Circuit, edit links: [Int], dials: Dials, magnet: Magnet? = none) {
  before = copy circuit.discharges
  circuit.step(dials, tick, magnet: magnet)
  after = circuit.discharges
  for index in 1..after.size {
    edit held = links[index - 1]
    given_off = after[index].plasma.given_off - before[index].plasma.given_off
    expect given_off == (if dials.is_on and held > 0 { held } else { 0 })

    (taken, at_anode) = arrivals(before[index - 1], after[index - 1], dials, :anode)
    (fell_back, at_cathode) = arrivals(before[index], after[index], dials, :cathode)
    held += taken + fell_back - given_off - at_anode - at_cathode
    expect circuit.held_for(index) == held
  }

  balance = circuit.balance()
  expect balance.gas + balance.glass + balance.wires == 0
  expect balance.wires
    == after[0].plasma.in_by_cathode - after[after.size - 1].plasma.out_by_anode - links.sum()
}

fn audited_run(edit circuit: Circuit, edit links: [Int], dials: Dials, seconds: Int) {
  for _ in 0..seconds * 60 { audited_step(edit circuit, edit links, dials) }
}

test "a link keeps its electrons while the power is off, and gives them off when it's back" {
  var circuit = Circuit(samples.rows([(64, :neon), (100, :argon)])), links = [0]
  audited_run(edit circuit, edit links, Dials {}, 10)
  audited_run(edit circuit, edit links, Dials { is_on: false }, 3)
  (kept, before) = (circuit.held_for(1), circuit.discharges[1].plasma.given_off)
  audited_step(edit circuit, edit links, Dials {})
  expect kept > 20 and circuit.discharges[1].plasma.given_off == before + kept
}

test "the martini's books balance at every step of a minute, through a magnet and a power cut" {
  set_time_limit(5m)
  var circuit = Circuit(Sign.martini.layout(:neon)), links = [0, 0]
  on_olive = Magnet { point: vec2(0, -60), reach: 100, pole: :north }
  for step in 0..60 * 60 {
    dials = Dials { is_on: not (20 * 60 <= step < 25 * 60) }
    magnet = if 10 * 60 <= step < 40 * 60 { on_olive } else { none }
    audited_step(edit circuit, edit links, dials, magnet: magnet)
  }

  expect circuit.discharges.all(lit => lit.plasma.glows.size > 10 and lit.plasma.given_off > 500)
}

test "ions at either end leave a link short, and it gives off none until that's made up" {
  (index, along) = each((0, F32(64.1)), (1, F32(-0.1)))
  var circuit = Circuit(samples.rows([(64, :neon), (100, :argon)])), links = [0]
  for _ in 0..5 {
    discharge.carry_ion_to(edit circuit.discharges[index], along)
  }

  audited_step(edit circuit, edit links, Dials {})
  expect circuit.held_for(1) == -5

  audited_run(edit circuit, edit links, Dials {}, 5)
  expect circuit.discharges[1].plasma.given_off > 0
}

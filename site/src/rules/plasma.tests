import shading { vec2 }

const atom = vec2(5, 1)
const scatter = Scatter { heading: vec2(0, 1), freed_heading: vec2(0, -1), share: 25 }

fn neon_with_electron(energy: Energy) -> Plasma {
  var plasma = Plasma(:neon, 4)
  plasma.release(:cathode, Electron { at: vec2(0, 0), heading: vec2(1, 0), energy })
  plasma
}

test "a struck atom glows where it is, and its energy leaves as light" {
  var plasma = neon_with_electron(20_000_000)
  expect plasma.strike(0, atom, scatter) == :glow
  expect plasma.glows == [Glow { at: atom }]
  expect plasma.electrons[0].energy == 1_300_000

  plasma.shine(0.6, 1)
  expect (plasma.glows.size, plasma.light) == (1, 0)
  plasma.shine(0.6, 1)
  expect (plasma.glows.size, plasma.light) == (0, 18_700_000)
}

test "charge is followed from one wire, through the gas and the glass, to the other" {
  var plasma = neon_with_electron(25_600_000)
  expect plasma.balance() == Balance { gas: -1, glass: 0, wires: 1 }

  expect plasma.strike(0, atom, scatter) == :ionize
  expect plasma.electrons.map(electron => electron.energy) == [3_000_000, 1_000_000]
  expect plasma.balance() == Balance { gas: -1, glass: 0, wires: 1 }

  plasma.absorb(:glass(2), 1)
  expect plasma.balance() == Balance { gas: 0, glass: -1, wires: 1 }
  plasma.creep(2, 3)
  expect plasma.glass == [0, 0, 0, -1]
  plasma.neutralize(:glass(3), 0)
  expect plasma.balance() == Balance { gas: -1, glass: 0, wires: 1 }

  plasma.absorb(:anode, 0)
  expect (plasma.in_by_cathode, plasma.out_by_anode) == (1, 1)
  expect plasma.heat == 25_600_000
}

test "an electron that falls back on the cathode goes out by the wire that it came in by" {
  var plasma = neon_with_electron(0)
  plasma.absorb(:cathode, 0)
  expect (plasma.in_by_cathode, plasma.out_by_anode) == (0, 0)
}

test "an ion takes its electron from the wire that it lands on" {
  (surface, wires) = each((Surface.cathode, (2, 0)), (Surface.anode, (1, -1)))
  var plasma = neon_with_electron(21_600_000)
  plasma.strike(0, atom, scatter)
  plasma.neutralize(surface, 0)
  expect (plasma.in_by_cathode, plasma.out_by_anode) == wires
}

import ../helpers/samples
import ../rules/gas { Energy }
import ../tube/signs

const tick: F32 = 1.0 / 60.0

fn run(edit discharge: Discharge, dials: Dials, seconds: Int) {
  for _ in 0..seconds * 60 { discharge.step(dials, tick) }
}

fn lit_for(seconds: Int, dials: Dials = Dials {}, filling: Gas = :neon) -> Discharge {
  var discharge = Discharge(samples.straight(240), filling, 1)
  run(edit discharge, dials, seconds)
  discharge
}

// How many glows each slice has, added up over a few seconds.
fn brightness(dials: Dials) -> List<Int> {
  var discharge = lit_for(20, dials: dials), counts = List.filled(60, 0)
  for _ in 0..4 {
    run(edit discharge, dials, 1)
    for glow in discharge.plasma.glows { counts[discharge.tube.slice_at(glow.at.x)] += 1 }
  }

  counts
}

// The slices at which a bright band begins after a dark one.
fn bands(dials: Dials) -> List<Int> {
  var starts = List<Int>(), is_dark = true
  for slice, glows in brightness(dials) {
    if is_dark and glows >= 15 { starts.push(slice) }
    is_dark = glows <= 2 or (is_dark and glows < 15)
  }

  starts
}

test "the spark's electrons multiply until the tube glows" {
  (early, later) = (lit_for(1).plasma, lit_for(12).plasma)
  expect early.glows.is_empty() and early.ions.is_empty()
  expect later.electrons.size > 3 * early.electrons.size
  expect later.glows.size > 60 and later.ions.size > 150
  expect later.in_by_cathode > 0 and later.out_by_anode > 0
}

test "the glow gathers into bands, after a dark space at the cathode" {
  expect brightness(Dials {})[..3].sum() == 0
  expect bands(Dials {}).size >= 5
}

test "more voltage pulls the bands closer to the cathode" {
  [low, usual, high] = [70, 100, 130].map(voltage => bands(Dials { voltage })[2]) else never
  expect low > usual + 3 and usual > high + 3
}

test "more pressure packs the bands closer together" {
  [thin, usual, thick] = [7, 13, 19].map(pressure => bands(Dials { pressure })[2]) else never
  expect thin > usual + 3 and usual > thick
}

test "the tube goes dark when it's switched off, and lights again" {
  var discharge = lit_for(10)
  run(edit discharge, Dials { is_on: false }, 10)
  expect discharge.plasma.glows.is_empty() and discharge.plasma.electrons.size < 30
  run(edit discharge, Dials {}, 10)
  expect discharge.plasma.glows.count(glow => glow.at.x > 160) > 10
}

test "at the ends of the dials, nothing escapes or multiplies without limit" {
  dials = Dials { voltage: each(50, 150), pressure: each(6, 20) }
  hairpin = samples.bent([vec2(0, 0), vec2(70, 0), vec2(0, 1)])
  var discharge = Discharge(hairpin, each(Gas.all), 1)
  run(edit discharge, dials, 30)

  plasma = discharge.plasma
  expect 0 < plasma.electrons.size < 30 * hairpin.slice_count()
  expect plasma.ions.size < 30 * hairpin.slice_count()
  expect plasma.electrons.all(electron => walls.surface_at(hairpin, electron.at) is none)
  expect plasma.ions.all(ion => walls.surface_at(hairpin, ion.at) is none)
  expect discharge.field.slices.all(slice => slice.push.abs() < flight.strongest_push)
}

// How far the glow in the middle of the tube is to one side, on average.
fn glow_offset(magnet: Magnet) -> F32 {
  var discharge = lit_for(12), offsets = List<F32>()
  for second in 0..10 {
    for _ in 0..60 { discharge.step(Dials {}, tick, magnet: magnet) }
    for glow in discharge.plasma.glows {
      if second > 0 and 100 < glow.at.x < 140 { offsets.push(glow.at.y) }
    }
  }

  offsets.sum() / F32(offsets.size)
}

test "a magnet pushes the glow against one wall or the other, but only within its reach" {
  magnet = Magnet { point: vec2(120, 0), reach: 36, pole: :north }
  expect glow_offset(magnet) > 5
  expect glow_offset(Magnet { ..magnet, pole: :south }) < -5
  expect glow_offset(Magnet { ..magnet, point: vec2(120, 40) }).abs() < 1.5
}

test "one electron is followed, and its deeds are the collisions that it paid for" {
  var discharge = lit_for(2), paid_for = 0
  discharge.follow_one_near(vec2(200, 0))
  discharge.follow_one_near(vec2(20, 0))
  expect discharge.plasma.electrons.count(electron => electron.is_followed) == 1

  var before = discharge.followed() else never
  expect (before.at - vec2(20, 0)).length() < 15
  for _ in 0..600 {
    discharge.step(Dials {}, tick)
    after = discharge.followed() else break
    expect (after.at - before.at).length() < 1.5
    if before.energy - after.energy > 17 * gas.electronvolt { paid_for += 1 }
    before = after
  }

  expect 0 < paid_for == discharge.deeds.atoms_lit + discharge.deeds.electrons_freed
}

// Whether an atom is by the path that an electron flies in this step, or would in the next.
fn touches(electron: Electron, atom: Vec2, seconds: F32) -> Bool {
  path = electron.heading * (2 * flight.speed(electron) * seconds)
  nearest = ((atom - electron.at).dot(path) / path.length_squared()).clamp(0, 1)
  (atom - electron.at - path * nearest).length() < 1.5 * atoms.radius
}

test "no atom is lit or ionized unless an electron touches it" {
  set_time_limit(2m)
  (filling, dials) = each((Gas.neon, Dials {}), (Gas.helium, Dials { voltage: 150, pressure: 20 }))
  var discharge = Discharge(samples.straight(240), filling, 1), struck_count = 0
  run(edit discharge, dials, 8)

  // In steps as short as the slow pace's, an electron moves less than an atom's width.
  seconds: F32 = 0.003
  for _ in 0..4000 {
    fliers = copy discharge.plasma.electrons
    discharge.step(dials, seconds)
    struck = discharge.plasma.glows.filter(glow => glow.age == 0).map(glow => glow.at)
      + discharge.plasma.ions.filter(ion => ion.age <= seconds).map(ion => ion.at)
    expect struck.all(atom => fliers.any(flier => touches(flier, atom, seconds)))
    struck_count += struck.size
  }

  expect struck_count > 500
}

// ## One electron's turn

const target_square = 50 * atoms.lanes + 8

// A full tube with no field, where the followed electron is about to hit the target square's atom.
fn aimed_at_atom(energy: Energy) -> Discharge {
  var discharge = Discharge(samples.straight(100), :neon, 1)
  discharge.atoms.step(0, 1)
  atom = discharge.atoms.atom_in(target_square) else never
  discharge.plasma.release(:cathode, Electron {
    at: atom - vec2(0.005, 0),
    heading: vec2(1, 0),
    energy,
  })

  discharge.follow_one_near(atom)
  discharge
}

test "a struck atom becomes the glow or the ion, and the striker has the credit" {
  (energy, deeds) = each(
    (18_000_000, Deeds {}),
    (20_000_000, Deeds { atoms_lit: 1 }),
    (22_000_000, Deeds { electrons_freed: 1 }),
  )

  var discharge = aimed_at_atom(energy)
  atom = discharge.atoms.atom_in(target_square) else never
  discharge.move_electron(0, usual_room, none, 0.0001)
  expect discharge.plasma.glows.map(glow => glow.at) == List.filled(deeds.atoms_lit, atom)
  expect discharge.plasma.ions.map(ion => ion.at) == List.filled(deeds.electrons_freed, atom)
  expect (discharge.atoms.atom_in(target_square) is none) == (deeds != Deeds {})
  expect discharge.deeds == deeds

  discharge.follow_one_near(atom)
  expect discharge.deeds == Deeds {}
}

test "an electron only hits an atom that's in its way, and that it's about to reach" {
  // It flies 0.2 in this time, and an atom's radius is 0.27.
  electron = Electron { at: vec2(0, 0), heading: vec2(1, 0), energy: 5_000_000 }
  expect [vec2(0.46, 0), vec2(0.2, 0.26), vec2(0.2, -0.26)].all(atom => hits(electron, atom, 0.01))
  expect not [vec2(0.48, 0), vec2(0.2, 0.28), vec2(0.2, -0.28)].any(
    atom => hits(electron, atom, 0.01)
  )
}

test "an electron doesn't light an atom that it's flying away from" {
  var discharge = Discharge(samples.straight(100), :neon, 1)
  discharge.atoms.step(0, 1)
  atom = discharge.atoms.atom_in(target_square) else never
  far_corner = [vec2(50.01, 0.01), vec2(50.99, 0.01), vec2(50.01, 0.99), vec2(50.99, 0.99)].max_by(
    corner => (corner - atom).length()
  ) else never
  discharge.plasma.release(:cathode, Electron {
    at: far_corner,
    heading: (far_corner - atom).normalize_or_zero(),
    energy: 20_000_000,
  })

  discharge.move_electron(0, usual_room, none, 0.0001)
  expect discharge.plasma.glows.is_empty()
}

test "whether an electron sticks depends on the patch that it touches, and not the one opposite" {
  var discharge = Discharge(samples.straight(100), :neon, 1)
  for _ in 0..12 { discharge.plasma.creep(25, 24) }
  for side in [vec2(0, -1), vec2(0, 1)] {
    discharge.plasma.release(:cathode, Electron {
      at: vec2(50, 0) + side * 8,
      heading: side,
      energy: 1_000_000,
    })
  }

  discharge.move_electrons(usual_room, none, tick)
  expect discharge.plasma.glass[24..26] == [-12, 11]
  expect discharge.plasma.electrons.map(electron => electron.at) == [vec2(50, -8)]
}

// ## The supply

test "with the power off, no electron or energy comes in" {
  plasma = lit_for(10, dials: Dials { is_on: false }).plasma
  expect plasma.electrons.is_empty() and plasma.work == 0 and plasma.in_by_cathode == 0
}

test "each switching on sparks once, with an electron from each patch of glass" {
  var discharge = Discharge(samples.straight(100), :neon, 1), counts = List<Int>()
  for is_on in [false, true, true, false, true] {
    discharge.step(Dials { is_on }, 0.001)
    counts.push(discharge.plasma.electrons.size)
  }

  expect counts == [0, 50, 50, 50, 100]
}

test "the cocktail's spark frees as many electrons as README.md says" {
  var discharge = Discharge(signs.Sign.cocktail.layout(:neon).parts[0].shape, :neon, 1)
  discharge.spark()
  expect discharge.plasma.electrons.size == 752
}

test "each of the spark's electrons starts at the patch that it was taken from" {
  var discharge = Discharge(samples.straight(100), :neon, 1)
  discharge.spark()
  expect discharge.plasma.electrons.size == 50
  for patch, electron in discharge.plasma.electrons {
    expect walls.surface_at(discharge.tube, electron.at * vec2(1, 1.01)) == :glass(patch)
  }
}

test "the field along a lit tube adds up to the voltage that suits its gas" {
  (filling, volts) = each((Gas.neon, F32(155.1)), (Gas.krypton, F32(100.4)))
  slices = lit_for(8, filling: filling).field.slices
  expect slices.sum(slice => slice.push * tube.slice_length).is_near(volts, 0.1)
}

test "charge on the glass evens out as the tube runs" {
  var discharge = Discharge(samples.straight(100), :neon, 1)
  for _ in 0..12 { discharge.plasma.creep(25, 24) }
  run(edit discharge, Dials { is_on: false }, 10)
  expect discharge.plasma.glass.all(charge => charge.abs() <= 1)
}

// ## For the tests of a circuit

pub fn strike_with(edit discharge: Discharge, energy: Energy) {
  (at, heading) = (vec2(30, 0), vec2(1, 0))
  edit contents = discharge.plasma
  contents.release(:glass(0), Electron { at, heading, energy })
  scatter = Scatter { heading, freed_heading: heading, share: 0 }
  contents.strike(contents.electrons.size - 1, at, scatter)
}

// An ion hardly ever drifts as far as an electrode, so this makes one and carries it there.
pub fn carry_ion_to(edit discharge: Discharge, along: F32) {
  strike_with(edit discharge, discharge.plasma.gas.ion_energy)
  discharge.plasma.move_ion(discharge.plasma.ions.size - 1, plasma.Ion { at: vec2(along, 0) })
}

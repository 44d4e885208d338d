import ../tube/samples

const tick: F32 = 1.0 / 60.0

fn run(edit discharge: Discharge, dials: Dials, seconds: Int) {
  for _ in 0..seconds * 60 { discharge.step(dials, tick) }
}

fn lit_for(seconds: Int, dials: Dials = Dials {}, filling: Gas = :neon) -> Discharge {
  var discharge = Discharge(samples.straight(240), filling, 1)
  run(edit discharge, dials, seconds)
  discharge
}

// How many glows each slice has, added up over a few seconds.
fn brightness(dials: Dials) -> List<Int> {
  var discharge = lit_for(20, dials: dials), counts = List.filled(60, 0)
  for _ in 0..4 {
    run(edit discharge, dials, 1)
    for glow in discharge.plasma.glows { counts[discharge.tube.slice_at(glow.at.x)] += 1 }
  }

  counts
}

// The slices at which a bright band begins after a dark one.
fn bands(dials: Dials) -> List<Int> {
  var starts = List<Int>(), is_dark = true
  for slice, glows in brightness(dials) {
    if is_dark and glows >= 15 { starts.push(slice) }
    is_dark = glows <= 2 or (is_dark and glows < 15)
  }

  starts
}

test "a few electrons multiply until the tube glows" {
  (early, later) = (lit_for(1).plasma, lit_for(12).plasma)
  expect early.glows.is_empty() and early.ions.is_empty()
  expect later.electrons.size > 3 * early.electrons.size
  expect later.glows.size > 60 and later.ions.size > 150
  expect later.in_by_cathode > 0 and later.out_by_anode > 0
}

test "the glow gathers into bands, after a dark space at the cathode" {
  expect brightness(Dials {})[..3].sum() == 0
  expect bands(Dials {}).size >= 5
}

test "more voltage pulls the bands closer to the cathode" {
  [low, usual, high] = [70, 100, 130].map(voltage => bands(Dials { voltage })[2]) else never
  expect low > usual + 3 and usual > high + 3
}

test "more pressure packs the bands closer together" {
  [thin, usual, thick] = [7, 13, 19].map(pressure => bands(Dials { pressure })[2]) else never
  expect thin > usual + 3 and usual > thick
}

test "the tube goes dark when it's switched off, and lights again" {
  var discharge = lit_for(10)
  run(edit discharge, Dials { is_on: false }, 10)
  expect discharge.plasma.glows.is_empty() and discharge.plasma.electrons.size < 30
  run(edit discharge, Dials {}, 10)
  expect discharge.plasma.glows.count(glow => glow.at.x > 160) > 10
}

test "at the ends of the dials, nothing escapes or multiplies without limit" {
  dials = Dials { voltage: each(50, 150), pressure: each(6, 20) }
  hairpin = samples.bent([vec2(0, 0), vec2(70, 0), vec2(0, 1)])
  var discharge = Discharge(hairpin, each(Gas.all), 1)
  run(edit discharge, dials, 30)

  plasma = discharge.plasma
  expect 0 < plasma.electrons.size < 30 * hairpin.slice_count()
  expect plasma.ions.size < 30 * hairpin.slice_count()
  expect plasma.electrons.all(electron => walls.surface_at(hairpin, electron.at) is none)
  expect plasma.ions.all(ion => walls.surface_at(hairpin, ion.at) is none)
  expect discharge.field.slices.all(slice => slice.push.abs() < flight.strongest_push)
}

// How far the glow in the middle of the tube is to one side, on average.
fn glow_offset(magnet: Magnet) -> F32 {
  var discharge = lit_for(12), offsets = List<F32>()
  for second in 0..10 {
    for _ in 0..60 { discharge.step(Dials {}, tick, magnet: magnet) }
    for glow in discharge.plasma.glows {
      if second > 0 and 100 < glow.at.x < 140 { offsets.push(glow.at.y) }
    }
  }

  offsets.sum() / F32(offsets.size)
}

test "a magnet pushes the glow against one wall or the other, but only within its reach" {
  magnet = Magnet { point: vec2(120, 0), reach: 36, pole: :north }
  expect glow_offset(magnet) > 5
  expect glow_offset(Magnet { ..magnet, pole: :south }) < -5
  expect glow_offset(Magnet { ..magnet, point: vec2(120, 40) }).abs() < 1.5
}

test "one electron is followed, and its deeds are the collisions that it paid for" {
  var discharge = lit_for(2), paid_for = 0
  discharge.follow_one_near(vec2(200, 0))
  discharge.follow_one_near(vec2(20, 0))
  expect discharge.plasma.electrons.count(electron => electron.is_followed) == 1

  var before = discharge.followed() else never
  expect (before.at - vec2(20, 0)).length() < 15
  for _ in 0..600 {
    discharge.step(Dials {}, tick)
    after = discharge.followed() else break
    expect (after.at - before.at).length() < 1.5
    if before.energy - after.energy > 17 * gas.electronvolt { paid_for += 1 }
    before = after
  }

  expect 0 < paid_for == discharge.deeds.atoms_lit + discharge.deeds.electrons_freed
}

import shading { Camera2d, white }
import ../motion/dials { Dials }
import ../tube/samples

fn shot_around(point: Vec2) -> Shot {
  Shot {
    camera: Camera2d { top_left: point - 10, size: vec2(20, 20) },
    pixel: 1,
    nearness: 1,
    tint: white,
  }
}

test "every particle in view gets a sprite at its own point, and far ones get none" {
  var discharge = Discharge(samples.straight(200), :neon, 1)
  for _ in 0..600 { discharge.step(Dials {}, 1.0 / 60.0) }
  sight = Sight(discharge.tube, shot_around(vec2(51, 0)))
  plasma = discharge.plasma

  for (sprites, places) in [
    (sight.electrons(discharge), plasma.electrons.map(electron => electron.at)),
    (sight.ions(discharge), plasma.ions.map(ion => ion.at)),
    (sight.glows(discharge), plasma.glows.map(glow => glow.at)),
  ] {
    near = places.filter(place => 24 <= place.x < 76)
    expect 0 < sprites.size == near.size
    for index, sprite in sprites { expect (sprite.point - near[index]).length() < 0.001 }
  }

  expect sight.glass_charges(discharge).sum(mark => mark.level)
    == F32(plasma.glass[12..38].sum(charge => charge.clamp(-6, 6)))
}

test "where a tube crosses itself, only the part in front is clear" {
  knot = samples.bent([vec2(0, 0), vec2(100, 0), vec2(100, 50), vec2(50, 50), vec2(50, -50)])
  sight = Sight(knot, shot_around(vec2(50, 0)))
  expect sight.sprite_at(knot, vec2(50, 0))?.strength == behind_glass
  expect sight.sprite_at(knot, vec2(35, 0))?.strength == 1
  expect sight.sprite_at(knot, vec2(F32(knot.length()) - 50, 0))?.strength == 1
}

test "where two tubes cross, the later one and its electrodes hide the earlier one's particles" {
  level = samples.straight(100)
  upright = samples.part([vec2(50, each(-50, 12)), vec2(50, 100)])
  sight = Sight(level, shot_around(vec2(50, 0)), later: [upright])
  expect sight.sprite_at(level, vec2(50, 0)) is none
  expect sight.sprite_at(level, vec2(35, 0))?.strength == 1
}

// A tube that runs down the wall, just after the spark has pulled an electron from each patch. The
// first patch is on the right.
fn just_sparked() -> Discharge {
  var lit = Discharge(samples.bent([vec2(0, 0), vec2(0, 100)]), :neon, 1)
  lit.step(Dials {}, 0.0001)
  lit
}

test "an electron's sprite has its velocity on the wall, and its share of the energy for a glow" {
  lit = just_sparked()
  first = Sight(lit.tube, shot_around(vec2(0, 0))).electrons(lit)[0]
  expect (first.motion - vec2(-8.94, 0)).length() < 0.01 and first.level.is_near(1 / 18.7, 0.0001)
}

test "a charge is marked in the glass that its electron left" {
  lit = just_sparked()
  first = Sight(lit.tube, shot_around(vec2(0, 0))).glass_charges(lit)[0]
  expect (first.point - vec2(8.56, 1)).length() < 0.01 and first.level == 1
}

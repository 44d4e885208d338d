import shading { Camera2d, white }
import ../helpers/samples
import ../motion/dials { Dials }

fn shot_around(point: Vec2) -> Shot {
  Shot {
    camera: Camera2d { top_left: point - 10, size: vec2(20, 20) },
    pixel: 1,
    nearness: 1,
    tint: white,
  }
}

test "every particle in view gets a sprite at its own point, and far ones get none" {
  var discharge = Discharge(samples.straight(200), :neon, 1)
  for _ in 0..600 { discharge.step(Dials {}, 1.0 / 60.0) }
  sight = Sight(discharge.tube, shot_around(vec2(51, 0)))
  plasma = discharge.plasma

  for (sprites, places) in [
    (sight.electrons(discharge), plasma.electrons.map(electron => electron.at)),
    (sight.ions(discharge), plasma.ions.map(ion => ion.at)),
    (sight.glows(discharge), plasma.glows.map(glow => glow.at)),
  ] {
    near = places.filter(place => 24 <= place.x < 76)
    expect 0 < sprites.size == near.size
    for index, sprite in sprites { expect (sprite.point - near[index]).length() < 0.001 }
  }

  expect sight.glass_charges(discharge).sum(mark => mark.level)
    == F32(plasma.glass[12..38].sum(charge => charge.clamp(-6, 6)))
}

test "where a tube crosses itself, only the part in front is clear" {
  knot = samples.bent([vec2(0, 0), vec2(100, 0), vec2(100, 50), vec2(50, 50), vec2(50, -50)])
  sight = Sight(knot, shot_around(vec2(50, 0)))
  expect sight.sprite_at(knot, vec2(50, 0))?.strength == behind_glass
  expect sight.sprite_at(knot, vec2(35, 0))?.strength == 1
  expect sight.sprite_at(knot, vec2(F32(knot.length()) - 50, 0))?.strength == 1
}

test "where two tubes cross, the later one and its electrodes hide the earlier one's particles" {
  level = samples.straight(100)
  upright = samples.part([vec2(50, each(-50, 12)), vec2(50, 100)])
  sight = Sight(level, shot_around(vec2(50, 0)), later: [upright])
  expect sight.sprite_at(level, vec2(50, 0)) is none
  expect sight.sprite_at(level, vec2(35, 0))?.strength == 1
}

// A tube that runs down the wall, just after the spark has pulled an electron from each patch. The
// first patch is on the right.
fn just_sparked() -> Discharge {
  var discharge = Discharge(samples.bent([vec2(0, 0), vec2(0, 100)]), :neon, 1)
  discharge.step(Dials {}, 0.0001)
  discharge
}

test "an electron's sprite has its velocity on the wall, and its share of the energy for a glow" {
  discharge = just_sparked()
  first = Sight(discharge.tube, shot_around(vec2(0, 0))).electrons(discharge)[0]
  expect (first.motion - vec2(-8.94, 0)).length() < 0.01 and first.level.is_near(1 / 18.7, 0.0001)
}

test "a charge is marked in the glass that its electron left" {
  discharge = just_sparked()
  first = Sight(discharge.tube, shot_around(vec2(0, 0))).glass_charges(discharge)[0]
  expect (first.point - vec2(8.56, 1)).length() < 0.01 and first.level == 1
}

// ## Whatever is in front

// How near a point is to the middle of a tube's glass, from some way along it to the anode's tip.
fn distance_to_rest(shape: Tube, from: Int, point: Vec2) -> F32 {
  var least = F32.max_value()
  for along in from..=shape.length() + 14 {
    least = min(least, (shape.point_at(vec2(F32(along), 0)) - point).length())
  }

  least
}

// These are cramped, so that they often cross and end on themselves.
type Scribble = List<(i8, i8)> where 3 <= it.size <= 5

fn tangle(scribble: Scribble) -> Part {
  line = [vec2(-70, 0), vec2(0, 0)] + scribble.map(((x, y)) => vec2(F32(x), F32(y)) / 2)
  samples.part(line)
}

test "a particle is faint behind its own tube, hidden behind a later one, and otherwise clear" (
  first: Scribble,
  second: Scribble?,
) {
  set_time_limit(5m)
  (shape, later) = (tangle(first).shape, second.map(scribble => [tangle(scribble)].list()) else [])
  shot = Shot {
    ..shot_around(Vec2.zero()),
    camera: Camera2d { top_left: vec2(-200, -200), size: vec2(400, 400) },
  }

  sight = Sight(shape, shot, later: later)
  for along in 0..shape.length() by 3 {
    for across in [-7, 0, 7] {
      place = vec2(F32(along), F32(across))
      (point, strength) = (shape.point_at(place), sight.sprite_at(shape, place)?.strength)

      // The glass's outside is 9.6 from its middle, and no tube loops back within 44.
      own = distance_to_rest(shape, along + 44, point)
      other = later.map(part => distance_to_rest(part.shape, -14, point)).min() else 99
      if other < 9 { expect strength is none }
      if other > 10 and own < 9 { expect strength == behind_glass }
      if other > 10 and distance_to_rest(shape, along + 36, point) > 10 { expect strength == 1 }
    }
  }
}

// The surfaces that hold the gas in. Each slice of the tube has two patches of glass, one on each
// side.
import random
import shading { Vec2, vec2 }
import ../rules/plasma { Electron, Plasma, Surface }
import ../tube/tube { Tube }

// A patch with this much positive charge keeps every electron that touches it.
const greedy_charge: F32 = 12

// The electrons that creep between two patches in a second, for each unit that they differ by.
const leak_rate: F32 = 0.4

pub fn patch_count(shape: Tube) -> Size { 2 * shape.slice_count() }

// The place that's a `fraction` of the way along a patch.
pub fn place_on(patch: Size, fraction: F32) -> Vec2 {
  along = (F32(patch / 2) + fraction) * tube.slice_length
  vec2(along, if patch % 2 == 0 { -tube.radius } else { tube.radius })
}

// The surface that something at this place has run into, if any.
pub fn surface_at(shape: Tube, place: Vec2) -> Surface? {
  spec length = F32(shape.length())
  claim (result == :cathode) == (place.x < 0)
  claim (result == :anode) == (place.x > length)
  claim if 0 <= place.x <= length { (result is none) == (-tube.radius <= place.y <= tube.radius) }
  claim if result is some(:glass(patch)) {
    patch < patch_count(shape)
      and patch / 2 == shape.slice_at(place.x)
      and (patch % 2 == 0) == (place.y < 0)
  }

  if place.x < 0 { return :cathode }
  if place.x > F32(shape.length()) { return :anode }
  if place.y.abs() <= tube.radius { return none }
  :glass(2 * shape.slice_at(place.x) + (if place.y < 0 { 0 } else { 1 }))
}

// An electron sticks to the glass when there are more around it than the current has `room` for,
// which is what stops them from multiplying forever. Negative glass turns more of them away.
pub fn keeps_electron(charge: Int, crowd: F32, room: F32) -> Bool {
  crowd >= room * (1 - F32(charge) / greedy_charge)
}

pub fn rebound(electron: Electron) -> Electron {
  Electron {
    ..electron,
    at: vec2(electron.at.x, electron.at.y.clamp(-tube.radius, tube.radius)),
    heading: vec2(electron.heading.x, electron.heading.y.copysign(-electron.at.y)),
  }
}

// Charge slowly evens out, both along the glass and round it to the other side. Otherwise it would
// pile up on bends, where the electrons are all flung to the outside.
pub fn leak(edit plasma: Plasma, edit rng: random.Rng, seconds: F32) {
  claim plasma.in_by_cathode == old plasma.in_by_cathode
    and plasma.out_by_anode == old plasma.out_by_anode
    and plasma.given_off == old plasma.given_off

  for patch in 1..plasma.glass.size {
    if patch % 2 == 1 {
      leak_between(edit plasma, edit rng, patch, patch - 1, seconds)
    }

    if patch >= 2 {
      leak_between(edit plasma, edit rng, patch, patch - 2, seconds)
    }
  }
}

fn leak_between(edit plasma: Plasma, edit rng: random.Rng, one: Size, other: Size, seconds: F32) {
  difference = plasma.glass[one] - plasma.glass[other]
  if difference.abs() < 2 or rng.float() > F32(difference.abs()) * leak_rate * seconds { return }
  if difference > 0 { plasma.creep(other, one) } else { plasma.creep(one, other) }
}

// Finds the particles that the lens can see, and where on the wall each one is.
import shading { Vec2, direction, vec2 }
import ../motion/atoms
import ../motion/discharge { Discharge }
import ../motion/walls
import ../tube/layout { Part }
import ../tube/tube { Tube }
import ./look { Shot }

// `motion` is an electron's velocity, or the way that a photon leaves. `level` is an electron's
// share of the energy for a glow, the age of a glow or an ion, or the sign of a charge on the
// glass.
pub data Sprite { point: Vec2, strength: F32, motion: Vec2 = Vec2.zero(), level: F32 = 0 }

// A patch of glass has room to show this many charges.
const most_marks = 6

// A particle is this faint where another part of its own tube, or its anode, is in front of it.
// Another tube hides it altogether, or its light would seem to be that gas's.
const behind_glass: F32 = 0.06

// It takes more than this many slices for a tube to loop back over itself.
const shortest_loop = 10

// Glass is taken to cover a disc around each point of its spine. Its wall is 1.6 thick, and the
// extra tenth makes up for half of the notch that's left between one disc and the next.
const cover_radius: F32 = tube.radius + 1.7

// A slice's particles are less than 1.25 radii from its middle, and a disc is no wider than that.
// So a disc that's farther off than both together covers none of them.
const cover_reach: F32 = 2.5 * tube.radius

// Points along the middle of the glass that crosses in front of a slice.
data Cover { own: List<Vec2>, others: List<Vec2> }

// This has the cover of each slice that's in view.
pub type Sight { slices: List<Cover?> }

// `later` has the sign's tubes that come after this one.
pub fn Sight.new(shape: Tube, shot: Shot, later: [Part] = []) -> Sight {
  (spine, others) = (shape.spine(), later.flat_map(part => part.shape.spine()))
  center = shot.camera.top_left + shot.camera.size / 2
  var slices = List<Cover?>()
  for slice in 0..shape.slice_count() {
    middle = shape.middle_of(slice)
    outside = (middle - center).abs() - shot.camera.size / 2
    is_in_view = shot.nearness > 0 and max(outside.x, outside.y) < 2 * tube.radius
    own = spine[min(tube.spine_index(slice + shortest_loop), spine.size)..]
    slices.push(if is_in_view { cover_of(middle, own, others) } else { none })
  }

  Sight { slices }
}

fn cover_of(middle: Vec2, own: [Vec2], others: [Vec2]) -> Cover {
  Cover { own: close_to(own, middle), others: close_to(others, middle) }
}

fn close_to(middles: [Vec2], point: Vec2) -> List<Vec2> {
  middles.filter(middle => (middle - point).length() < cover_reach)
}

fn Sight.sprite_at(self, shape: Tube, place: Vec2) -> Sprite? {
  cover = try @slices[shape.slice_at(place.x)]
  point = shape.point_at(place)
  if is_behind(cover.others, point) { return none }
  Sprite { point, strength: if is_behind(cover.own, point) { behind_glass } else { 1 } }
}

fn is_behind(middles: [Vec2], point: Vec2) -> Bool {
  middles.any(middle => (middle - point).length() < cover_radius)
}

pub fn Sight.atoms(self, discharge: Discharge) -> List<Sprite> {
  per_slice = tube.slice_length * atoms.lanes
  var found = List<Sprite>()
  for slice, in_view in @slices {
    if in_view is none { continue }
    for square in slice * per_slice..(slice + 1) * per_slice {
      place = discharge.atoms.atom_in(square) else continue
      sprite = @sprite_at(discharge.tube, place) else continue
      found.push(Sprite { ..sprite, strength: sprite.strength * discharge.atoms.settled(square) })
    }
  }

  found
}

pub fn Sight.electrons(self, discharge: Discharge) -> List<Sprite> {
  discharge.plasma.electrons.filter_map(electron => {
    sprite = try @sprite_at(discharge.tube, electron.at)
    motion = electron.last_velocity.rotate(discharge.tube.forward_at(electron.at.x))
    level = F32(electron.energy) / F32(discharge.plasma.gas.glow_energy)
    Sprite { ..sprite, motion, level }
  })
}

// A glow's place is as good as a random number for the way that its photon leaves.
pub fn Sight.glows(self, discharge: Discharge) -> List<Sprite> {
  discharge.plasma.glows.filter_map(glow => {
    sprite = try @sprite_at(discharge.tube, glow.at)
    Sprite { ..sprite, motion: direction(glow.at.y * 97), level: glow.age }
  })
}

pub fn Sight.ions(self, discharge: Discharge) -> List<Sprite> {
  discharge.plasma.ions.filter_map(ion => {
    sprite = try @sprite_at(discharge.tube, ion.at)
    Sprite { ..sprite, level: ion.age }
  })
}

// Charges fill a patch in an order that keeps them spread out, and sit within the glass's
// thickness.
pub fn Sight.glass_charges(self, discharge: Discharge) -> List<Sprite> {
  var found = List<Sprite>()
  for patch, charge in discharge.plasma.glass {
    for slot in [1, 4, 2, 5, 0, 3][..min(charge.abs(), most_marks)] {
      place = walls.place_on(patch, (F32(slot) + 0.5) / most_marks) * vec2(1, 1.07)
      sprite = @sprite_at(discharge.tube, place) else continue
      found.push(Sprite { ..sprite, level: F32(charge).sign() })
    }
  }

  found
}

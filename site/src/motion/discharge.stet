// What goes on in one tube, whether it has power or not. circuit.stet wires the tubes together.
import math { tau }
import random
import shading { Vec2, direction, sqrt, vec2 }
import ../rules/gas { Gas }
import ../rules/plasma {
  Electron, Plasma, Scatter, gives, loses_only, spares_other_electrons, strikes_nothing,
}
import ../tube/tube { Tube }
import ./atoms { Atoms }
import ./audit { Course, only_marks, only_seeds, pays }
import ./dials { Dials }
import ./feed { Feed, Tap }
import ./field { Field }
import ./flight
import ./magnet { Magnet }
import ./walls

// A glow lasts this many seconds, though its atom can be struck again sooner.
pub const glow_seconds: F32 = 0.9
const rest_after_glow: F32 = 0.4

// How long it takes for another atom to wander into the room that an ion has left.
const refill_seconds: F32 = 1

// The most that an atom turns an electron aside, in radians.
const widest_scatter: F32 = 0.7

// At the usual voltage, the current has room for this many electrons in a slice.
const usual_room: F32 = 9

// What the electron that's being followed has done.
pub data Deeds { atoms_lit: Int = 0, electrons_freed: Int = 0 }

// `released` has the electrons that the cathode and the spark gave off in the latest step.
pub type Discharge {
  pub readonly tube: Tube,
  pub readonly plasma: Plasma,
  pub readonly atoms: Atoms,
  pub readonly deeds: Deeds = Deeds {},
  pub readonly field: Field,
  rng: random.Rng,
  pub readonly was_on: Bool = false,
  cathode: Tap = Tap(),
  released: ProofOnly<List<Electron>> = proof_only([]),
}
  // Nothing takes energy back from the light or the heat.
  claim every method {
    @plasma.light >= old @plasma.light
      and @plasma.heat >= old @plasma.heat
      and @plasma.gas == old @plasma.gas
  }
  claim every method except [step] { @was_on == old @was_on }
  claim every method except [step, emit] { @plasma.given_off == old @plasma.given_off }

spec fn Discharge.course(self, seconds: F32) -> Course {
  Course { shape: @tube, field: @field, seconds }
}

// How many electrons a spark freed in the step that led here from `before`.
pub spec fn Discharge.sparked_since(self, before: Discharge) -> Int {
  @released.size - (@plasma.given_off - before.plasma.given_off)
}

pub fn Discharge.new(take shape: Tube, filling: Gas, seed: Int) -> Discharge {
  var rng = random.new(seed)
  Discharge {
    plasma: Plasma(filling, walls.patch_count(shape)),
    atoms: Atoms(shape.length(), edit rng),
    field: Field(shape.slice_count()),
    tube: shape,
    rng,
  }
}

pub fn Discharge.followed(self) -> Electron? {
  @plasma.electrons.first_where(electron => electron.is_followed)
}

// Follows an electron near a point on the wall, in place of any other. It favors one that has half
// of the energy for a glow, since a slow one may idle in the dark for a long time.
pub fn Discharge.follow_one_near(edit self, point: Vec2) {
  claim only_marks(old @plasma, @plasma)

  place = vec2(@tube.along_nearest(point), 0)
  halfway = gas.in_electronvolts(@plasma.gas.glow_energy) / 2
  misfits = @plasma.electrons.map(electron => {
    (electron.at - place).length() + 2 * (gas.in_electronvolts(electron.energy) - halfway).abs()
  })

  best = misfits.find(misfits.min() else return)
  for index in 0..misfits.size {
    @plasma.move_electron(index, Electron {
      ..@plasma.electrons[index],
      is_followed: index == best,
    })
  }

  @deeds = Deeds {}
}

// Lets gas in or out to match the dial, without any time passing.
pub fn Discharge.pump(edit self, dials: Dials) { @atoms.step(0, dials.density()) }

// A step should be at most a sixtieth of a second, or fast electrons jump over atoms.
pub fn Discharge.step(
  edit self,
  dials: Dials,
  seconds: F32,
  magnet: Magnet? = none,
  feed: Feed = :transformer,
) {
  spec before = old @plasma

  // There's a spark just when the power has come on since the last step.
  claim @was_on == dials.is_on
  claim @sparked_since(old self)
    == (if dials.is_on and not old @was_on { before.glass.size } else { 0 })

  claim if not dials.is_on { @plasma.given_off == before.given_off and @field.is_gone() }
  claim if dials.is_on and feed is :link(held) {
    @plasma.given_off == before.given_off + max(held, 0)
  }

  // All the energy that a step adds is the field's push on each electron, once, and the little that
  // a new electron starts with. So there's none to pay a striker back.
  claim every electron in @released { electron.energy <= gas.electronvolt }
  claim @plasma.work
    <= before.work
      + @released.sum(electron => electron.energy)
      + @course(seconds).most_work(before.electrons + @released)
  claim @course(seconds).has_strikers(before, @plasma, before.electrons + @released)

  if dials.is_on and not @was_on { @spark() }
  @was_on = dials.is_on

  @atoms.step(seconds, dials.density())
  @field.step(@plasma, @tube, dials.mean_field(@plasma.gas), seconds)
  @plasma.shine(seconds, glow_seconds)
  if dials.is_on { @emit(@cathode.draw_on(feed, dials, seconds)) }
  @released = proof_only(@plasma.electrons[before.electrons.size..])
  prove identical(@plasma.electrons, before.electrons + @released)

  @move_electrons(usual_room * sqrt(dials.drive()), magnet, seconds)
  @move_ions(dials.density(), seconds)
  walls.leak(edit @plasma, edit @rng, seconds)
}

// The jolt of switching on pulls an electron off each patch of glass, and the rest multiply from
// those.
fn Discharge.spark(edit self) {
  claim only_seeds(old @plasma, @plasma)
  claim every patch, charge in old @plasma.glass { @plasma.glass[patch] == charge + 1 }
  claim @plasma.electrons.size == old @plasma.electrons.size + @plasma.glass.size

  for patch in 0..@plasma.glass.size {
    invariant only_seeds(old @plasma, @plasma) and @plasma.glass.size == old @plasma.glass.size
    invariant every other, charge in old @plasma.glass {
      @plasma.glass[other] == charge + (if other < patch { 1 } else { 0 })
    }

    at = walls.place_on(patch, F32(@rng.float()))
    inward = vec2(0, -at.y.sign())
    @plasma.release(:glass(patch), Electron { at, heading: inward, energy: gas.electronvolt })
  }
}

fn Discharge.emit(edit self, count: Size) {
  claim only_seeds(old @plasma, @plasma)
  claim gives(old @plasma, @plasma, :cathode, count)
  claim @plasma.electrons.size == old @plasma.electrons.size + count
  claim @plasma.given_off == old @plasma.given_off + count

  for _ in 0..count {
    at = vec2(0, @either_way(tube.radius * 0.75))
    @plasma.release(:cathode, Electron { at, heading: vec2(1, 0), energy: gas.electronvolt / 10 })
  }
}

// Going backward, a particle that's added or removed doesn't disturb those that are still to move.
fn Discharge.move_electrons(edit self, room: F32, magnet: Magnet?, seconds: F32) {
  spec before = old @plasma
  spec course = old @course(seconds)
  claim @plasma.work <= before.work + course.most_work(before.electrons)
  claim course.has_strikers(before, @plasma, before.electrons)

  for index in reverse 0..@plasma.electrons.size {
    invariant every waiting in 0..index {
      identical(@plasma.electrons[waiting], before.electrons[waiting])
    }

    invariant @plasma.work <= before.work + course.most_work(before.electrons[index..])
    invariant course.has_strikers(before, @plasma, before.electrons[index..])

    @move_electron(index, room, magnet, seconds)
  }
}

// One electron's whole turn: it flies, and may then strike an atom, rebound or land.
fn Discharge.move_electron(edit self, index: Size, room: F32, magnet: Magnet?, seconds: F32) {
  require index < @plasma.electrons.size
  spec before = old @plasma
  spec arrived = (old @course(seconds)).arrival(before.electrons[index])
  spec reached = walls.surface_at(old @tube, arrived.at)

  // It only leaves the gas by the surface that it has reached, and an electrode always takes it.
  claim if @plasma.electrons.size == before.electrons.size - 1 {
    reached is not none
      and gives(before, @plasma, reached, -1)
      and loses_only(before.electrons, @plasma.electrons, index)
  } else {
    reached != :cathode and reached != :anode and gives(before, @plasma, none, 0)
  }

  // Its flight is the only source of energy, and it pays for its own strike.
  claim spares_other_electrons(before, @plasma, index)
  claim if @plasma.electrons.size == before.electrons.size - 1 {
    strikes_nothing(before, @plasma) and @plasma.work == before.work
  } else {
    pays(before, @plasma, index, arrived.energy)
      and @plasma.work == before.work + arrived.energy - before.electrons[index].energy
  }

  // It stays as far along as it flew, so it can't be paid twice for the same fall.
  claim if @plasma.electrons.size >= before.electrons.size {
    identical(@plasma.electrons[index].at.x, arrived.at.x)
  }

  slice = @tube.slice_at(@plasma.electrons[index].at.x)
  here = @field.slices[slice]
  var moved = flight.fly(@plasma.electrons[index], @tube, here.push, seconds)
  if magnet is some(held) { moved = held.deflect(moved, @tube.middle_of(slice), seconds) }

  match walls.surface_at(@tube, moved.at) {
    none => @pass_through_gas(index, moved, seconds)
    some(:glass(patch))
      if not walls.keeps_electron(@plasma.glass[patch], here.electron_crowd, room) =>
        @plasma.move_electron(index, walls.rebound(moved))
    some(surface) => @plasma.absorb(surface, index)
  }
}

// An electron strikes the atom in its square if it's within a step of passing through it.
fn Discharge.pass_through_gas(edit self, index: Size, take moved: Electron, seconds: F32) {
  square = @atoms.square_at(moved.at)
  if moved.last_struck != square
      and @atoms.atom_in(square) is some(atom)
      and hits(moved, atom, seconds) {
    @plasma.move_electron(index, Electron { ..moved, last_struck: square })
    @strike(index, square, atom)
  } else {
    @plasma.move_electron(index, moved)
  }
}

fn hits(electron: Electron, atom: Vec2, seconds: F32) -> Bool {
  offset = atom - electron.at
  electron.heading.cross(offset).abs() < atoms.radius
    and electron.heading.dot(offset).abs() < atoms.radius + flight.speed(electron) * seconds
}

fn Discharge.strike(edit self, index: Size, square: Size, atom: Vec2) {
  swerve = direction(@either_way(widest_scatter))
  freed_heading = direction(@either_way(tau / 2))
  heading = @plasma.electrons[index].heading.rotate(swerve)
  credit = if @plasma.electrons[index].is_followed { 1 } else { 0 }
  match @plasma.strike(index, atom, Scatter { heading, freed_heading, share: @rng.below(50) }) {
    :bounce => {}
    :glow => {
      @atoms.take_away(square, rest_after_glow)
      @deeds.atoms_lit += credit
    }
    :ionize => {
      @atoms.take_away(square, refill_seconds)
      @deeds.electrons_freed += credit
    }
  }
}

fn Discharge.move_ions(edit self, density: F32, seconds: F32) {
  // No ion is left on a surface, or beyond one.
  claim every ion in @plasma.ions { walls.surface_at(@tube, ion.at) is none }

  for index in reverse 0..@plasma.ions.size { @move_ion(index, density, seconds) }
}

fn Discharge.move_ion(edit self, index: Size, density: F32, seconds: F32) {
  require index < @plasma.ions.size
  spec before = old @plasma
  spec drifted = (old @course(seconds)).drifted(before.ions[index], density)
  spec reached = walls.surface_at(old @tube, drifted.at)

  // It takes one electron from any surface that it has reached, and is then no longer an ion.
  claim gives(before, @plasma, reached, 1)
  claim if reached is none {
    @plasma.ions.size == before.ions.size and every other, ion in @plasma.ions {
      identical(ion, if other == index { drifted } else { before.ions[other] })
    }
  } else {
    loses_only(before.ions, @plasma.ions, index)
  }

  ion = @plasma.ions[index]
  moved = flight.drift(ion, @field.slices[@tube.slice_at(ion.at.x)], density, seconds)
  match walls.surface_at(@tube, moved.at) {
    none => @plasma.move_ion(index, moved)
    some(surface) => @plasma.neutralize(surface, index)
  }
}

// A random number from -most to most.
fn Discharge.either_way(edit self, most: F32) -> F32 { (F32(@rng.float()) * 2 - 1) * most }

// Everything in a tube that has charge or energy. Other modules decide where things move and when
// they meet, but can change a Plasma only by these methods, so they can't unbalance it.
import shading { Vec2 }
import ./collision { Effect, Percent }
import ./gas { Energy, Gas }

// `at` is a place in the tube, and `heading` has a length of 1. `last_velocity` is how it came
// here, for drawing its trail, and `last_struck` is the square of an atom that it can't strike
// again yet.
pub data Electron {
  at: Vec2,
  heading: Vec2,
  energy: Energy,
  last_velocity: Vec2 = Vec2.zero(),
  last_struck: Size? = none,
  is_followed: Bool = false,
}

// An atom that has lost an electron.
pub data Ion { at: Vec2, age: F32 = 0 }

// An atom that has been lit, and hasn't yet given up all of its light.
pub data Glow { at: Vec2, age: F32 = 0 }

// Where charge can enter or leave the gas. The glass is divided into numbered patches.
pub type Surface = cathode | anode | glass(patch: Size)

// `glass` has the charge on each patch, where an electron's is -1. The two wires count the
// electrons that have passed through them, less any that went the other way, and `given_off` counts
// just those that the cathode has sent into the gas. `work` is the energy that has been put into
// the tube, and `light` and `heat` have come out of it.
pub type Plasma {
  pub readonly gas: Gas,
  pub readonly electrons: List<Electron> = [],
  pub readonly ions: List<Ion> = [],
  pub readonly glows: List<Glow> = [],
  pub readonly glass: List<Int>,
  pub readonly in_by_cathode: Int = 0,
  pub readonly out_by_anode: Int = 0,
  pub readonly given_off: Int = 0,
  pub readonly work: Int = 0,
  pub readonly light: Int = 0,
  pub readonly heat: Int = 0,
}
  // The charge in the gas and on the glass is exactly what the wires have left there.
  claim @ions.size - @electrons.size + @glass.sum() == @out_by_anode - @in_by_cathode
  // Every glow and every ion has been paid for in full.
  claim @work
    == @electrons.sum(electron => electron.energy)
      + @glows.size * @gas.glow_energy
      + @ions.size * @gas.ion_energy
      + @light
      + @heat
  // Light and heat that have left never come back, and the gas and the glass stay the same ones.
  claim every method {
    @light >= old @light
      and @heat >= old @heat
      and @gas == old @gas
      and @glass.size == old @glass.size
  }
  // Only a collision can light an atom or ionize it.
  claim every method except [strike] { strikes_nothing(old self, self) }
  // Energy only comes in with an electron that's moved or released.
  claim every method except [move_electron, release] { @work == old @work }
  claim every method except [release] { @given_off == old @given_off }
  // A method that changes an electron or a surface has to be listed here, and in app.stet's claims.
  claim every method except [strike, move_electron, release, absorb] {
    identical(@electrons, old @electrons)
  }
  claim every method except [release, absorb, neutralize, creep] { gives(old self, self, none, 0) }

// All the energy that has gone into lighting atoms, whether or not they still glow.
pub spec fn Plasma.spent_on_glows(self) -> Int { @glows.size * @gas.glow_energy + @light }

// Says that no atom has been lit or ionized.
pub spec fn strikes_nothing(before: Plasma, after: Plasma) -> Bool {
  after.glows.size <= before.glows.size
    and after.spent_on_glows() == before.spent_on_glows()
    and after.ions.size <= before.ions.size
}

// Says that every electron is as it was, but for the one at `index` and any that's come or gone at
// the end of the list.
pub spec fn spares_other_electrons(before: Plasma, after: Plasma, index: Int) -> Bool {
  every other in 0..min(before.electrons.size, after.electrons.size) {
    other == index or identical(after.electrons[other], before.electrons[other])
  }
}

pub fn Plasma.new(gas: Gas, patch_count: Size) -> Plasma {
  claim result.gas == gas and result.glass.size == patch_count
  claim result.electrons.is_empty() and result.glows.is_empty() and result.ions.is_empty()
  claim every charge in result.glass { charge == 0 }
  claim result.in_by_cathode == 0 and result.out_by_anode == 0 and result.given_off == 0
  claim result.work == 0 and result.light == 0 and result.heat == 0

  Plasma { gas, glass: List.filled(patch_count, 0) }
}

// ## The balance

// The charge that's in each place. The wires have whatever has been drawn out through them.
pub data Balance { gas: Int, glass: Int, wires: Int }

pub fn Plasma.balance(self) -> Balance {
  claim result.gas == @ions.size - @electrons.size
  claim result.glass == @glass.sum()
  claim result.wires == @in_by_cathode - @out_by_anode
  claim result.gas + result.glass + result.wires == 0

  Balance {
    gas: @ions.size - @electrons.size,
    glass: @glass.sum(),
    wires: @in_by_cathode - @out_by_anode,
  }
}

// ## Collisions

// The part of a collision that's left to chance: which way the striker and any freed electron
// leave, and the freed one's share of the leftover energy.
pub data Scatter { heading: Vec2, freed_heading: Vec2, share: Percent }

// An electron strikes the atom that's at `atom`.
pub fn Plasma.strike(edit self, striker: Size, atom: Vec2, scatter: Scatter) -> ignorable Effect {
  require striker < @electrons.size
  spec carried = (old @electrons)[striker].energy
  spec lights = old @gas.glow_energy <= carried < old @gas.ion_energy
  spec ionizes = carried >= old @gas.ion_energy

  claim (result == :glow) == lights and (result == :ionize) == ionizes
  claim @glows.size == old @glows.size + (if lights { 1 } else { 0 })
  claim @ions.size == old @ions.size + (if ionizes { 1 } else { 0 })
  claim @electrons.size == old @electrons.size + (if ionizes { 1 } else { 0 })
  claim if lights { @electrons[striker].energy == carried - @gas.glow_energy }
  claim if ionizes {
    @electrons[striker].energy + @electrons[@electrons.size - 1].energy == carried - @gas.ion_energy
  }

  // It's the struck atom that glows, or that loses the electron.
  claim if lights { identical(@glows[@glows.size - 1].at, atom) }
  claim if ionizes { identical(@ions[@ions.size - 1].at, atom) }
  claim if ionizes { identical(@electrons[@electrons.size - 1].at, atom) }

  // The striker never gains by it, and neither the supply nor a bystander pays for it.
  claim @electrons[striker].energy <= carried and @work == old @work and @light == old @light
  claim spares_other_electrons(old self, self, striker)

  impact = collision.collide(@gas, @electrons[striker].energy, scatter.share)
  @electrons[striker].energy = impact.kept
  @electrons[striker].heading = scatter.heading
  match impact.effect {
    :bounce => @heat += impact.absorbed
    :glow => @glows.push(Glow { at: atom })
    :ionize => {
      @ions.push(Ion { at: atom })
      @electrons.push(Electron {
        at: atom,
        heading: scatter.freed_heading,
        energy: impact.passed_on,
      })
    }
  }

  impact.effect
}

// Glows that have lasted their `lifetime` are gone, and their energy has left as light.
pub fn Plasma.shine(edit self, seconds: F32, lifetime: F32) {
  claim identical(self, Plasma { ..old self, glows: @glows, light: @light })

  before = @glows.size
  for edit glow in @glows { glow.age += seconds }
  @glows.retain(glow => glow.age < lifetime)
  @light += (before - @glows.size) * @gas.glow_energy
}

// ## Flight

// Any energy that an electron gains or loses in flight is the field's work.
pub fn Plasma.move_electron(edit self, index: Size, take moved: Electron) {
  require index < @electrons.size
  claim identical(self, Plasma { ..old self, electrons: @electrons, work: @work })
  claim @electrons.size == old @electrons.size and identical(@electrons[index], moved)
  claim spares_other_electrons(old self, self, index)
  claim @work == old @work + moved.energy - (old @electrons)[index].energy

  @work += moved.energy - @electrons[index].energy
  @electrons[index] = moved
}

pub fn Plasma.move_ion(edit self, index: Size, take moved: Ion) {
  claim identical(self, Plasma { ..old self, ions: @ions })

  @ions[index] = moved
}

// ## Surfaces

// Says that a surface has given the gas this many electrons, and that no other surface has given or
// taken any.
pub spec fn gives(before: Plasma, after: Plasma, surface: Surface?, count: Int) -> Bool {
  after.in_by_cathode == before.in_by_cathode + (if surface == :cathode { count } else { 0 })
    and after.out_by_anode == before.out_by_anode - (if surface == :anode { count } else { 0 })
    and after.glass.size == before.glass.size
    and every patch, charge in before.glass {
      after.glass[patch] == charge + (if surface == :glass(patch) { count } else { 0 })
    }
}

// Says that the particle at `index` has gone and the last has taken its place, and that no other
// has gone or changed.
pub spec fn loses_only<T>(before: [T], after: [T], index: Int) -> Bool {
  after.size == before.size - 1 and every other, particle in after {
    identical(particle, before[if other == index { after.size } else { other }])
  }
}

// An electron is pulled out of a surface and into the gas.
pub fn Plasma.release(edit self, surface: Surface, take electron: Electron) {
  claim gives(old self, self, surface, 1)
  claim identical(@electrons, old @electrons + [electron])
  claim @given_off == old @given_off + (if surface == :cathode { 1 } else { 0 })

  match surface {
    :cathode => (@in_by_cathode, @given_off) = (@in_by_cathode + 1, @given_off + 1)
    :anode => @out_by_anode -= 1
    :glass(patch) => @glass[patch] += 1
  }

  @work += electron.energy
  @electrons.push(electron)
}

// An electron lands on a surface and stays.
pub fn Plasma.absorb(edit self, surface: Surface, index: Size) {
  require index < @electrons.size
  claim gives(old self, self, surface, -1)
  claim @heat == old @heat + (old @electrons)[index].energy
  claim loses_only(old @electrons, @electrons, index)

  match surface {
    :cathode => @in_by_cathode -= 1
    :anode => @out_by_anode += 1
    :glass(patch) => @glass[patch] -= 1
  }

  @heat += @electrons.swap_remove(index).energy
}

// An ion takes an electron from a surface, and is a plain atom again.
pub fn Plasma.neutralize(edit self, surface: Surface, index: Size) {
  claim gives(old self, self, surface, 1)
  claim loses_only(old @ions, @ions, index)

  match surface {
    :cathode => @in_by_cathode += 1
    :anode => @out_by_anode -= 1
    :glass(patch) => @glass[patch] += 1
  }

  _ = @ions.swap_remove(index)
  @heat += @gas.ion_energy
}

// An electron creeps over the glass from one patch to another.
pub fn Plasma.creep(edit self, from: Size, to: Size) {
  claim identical(self, Plasma { ..old self, glass: @glass })
  claim every patch, charge in old @glass {
    @glass[patch]
      == charge + (if patch == from { 1 } else { 0 }) - (if patch == to { 1 } else { 0 })
  }

  @glass[from] += 1
  @glass[to] -= 1
}

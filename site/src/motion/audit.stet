// The words that discharge.stet's claims are written in. Nothing here is built into the page.
import ../rules/gas
import ../rules/plasma { Electron, Ion, Plasma, strikes_nothing }
import ../tube/tube { Tube }
import ./field { Conditions, Field }
import ./flight
import ./walls

// Where the electrons fly in one step, and for how long.
pub spec data Course { shape: Tube, field: Field, seconds: F32 }

spec fn Course.conditions_at(self, along: F32) -> Conditions {
  @field.slices.get(@shape.slice_at(along)) else Conditions {}
}

// An electron at the end of its flight, before it has met an atom or a surface.
pub spec fn Course.arrival(self, electron: Electron) -> Electron {
  flight.fly(electron, @shape, @conditions_at(electron.at.x).push, @seconds)
}

pub spec fn Course.drifted(self, ion: Ion, density: F32) -> Ion {
  flight.drift(ion, @conditions_at(ion.at.x), density, @seconds)
}

// The most energy that one flight each can give these electrons. One that lands isn't credited with
// its last stretch, or charged for it.
pub spec fn Course.most_work(self, fliers: [Electron]) -> Int {
  fliers.sum(flier => {
    gain = @arrival(flier).energy - flier.energy
    if walls.surface_at(@shape, @arrival(flier).at) is none { gain } else { max(gain, 0) }
  })
}

// Says that for each atom that was lit or ionized, one of these electrons arrived with the energy
// for it.
pub spec fn Course.has_strikers(self, before: Plasma, after: Plasma, fliers: [Electron]) -> Bool {
  (glow, ion) = (before.gas.glow_energy, before.gas.ion_energy)
  most_spent = fliers.sum(flier => if glow <= @arrival(flier).energy < ion { glow } else { 0 })
  most_ionized = fliers.count(flier => @arrival(flier).energy >= ion)
  after.spent_on_glows() <= before.spent_on_glows() + most_spent
    and after.ions.size <= before.ions.size + most_ionized
}

// Says that the electron at `index`, which `carried` this much energy, has paid in full for any
// atom that was lit or ionized, and has nothing back. It can't have lit or ionized more than one.
pub spec fn pays(before: Plasma, after: Plasma, index: Int, carried: Int) -> Bool {
  kept = after.electrons.get(index)?.energy else return false
  spent = after.spent_on_glows() - before.spent_on_glows()
  ionized = after.ions.size - before.ions.size
  freed = after.electrons.size - before.electrons.size
  if after.electrons.get(before.electrons.size) is some(newcomer) {
    return spent == 0
      and ionized == 1
      and freed == 1
      and kept + newcomer.energy == carried - before.gas.ion_energy
  }

  if ionized != 0 or freed != 0 { return false }
  if spent == 0 {
    kept <= carried
  } else {
    spent == before.gas.glow_energy and kept == carried - spent
  }
}

// Says that the electrons are as they were, but for new ones that have an electronvolt at most, and
// that those brought the only new energy.
pub spec fn only_seeds(before: Plasma, after: Plasma) -> Bool {
  count = before.electrons.size
  count <= after.electrons.size
    and identical(after.electrons[..count], before.electrons)
    and after.electrons[count..].all(seed => seed.energy <= gas.electronvolt)
    and after.work == before.work + after.electrons[count..].sum(seed => seed.energy)
    and strikes_nothing(before, after)
}

// Says that no electron has changed, except in whether it's followed.
pub spec fn only_marks(before: Plasma, after: Plasma) -> Bool {
  after.work == before.work
    and after.electrons.size == before.electrons.size
    and every index, electron in after.electrons {
      identical(electron, Electron { ..before.electrons[index], is_followed: electron.is_followed })
    }
}

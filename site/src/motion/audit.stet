// The words that discharge.stet's claims are written in. Nothing here is built into the page.
import ../rules/plasma { Electron, Plasma }
import ../tube/tube { Tube }
import ./field { Field }
import ./flight

// An electron at the end of a step's flight, before it has met an atom or a surface.
pub spec fn arrival(electron: Electron, shape: Tube, field: Field, seconds: F32) -> Electron {
  push = field.slices.get(shape.slice_at(electron.at.x))?.push else 0
  flight.fly(electron, shape, push, seconds)
}

// Says that the electron at `index`, which `carried` this much energy, has paid in full for any
// atom that was lit or ionized, and has nothing back. It can't have lit or ionized more than one.
pub spec fn pays(before: Plasma, after: Plasma, index: Int, carried: Int) -> Bool {
  kept = after.electrons.get(index)?.energy else return false
  lit = after.lit() - before.lit()
  ionized = after.ions.size - before.ions.size
  freed = after.electrons.size - before.electrons.size
  if after.electrons.get(before.electrons.size) is some(newcomer) {
    return lit == 0
      and ionized == 1
      and freed == 1
      and kept + newcomer.energy == carried - before.gas.ion_energy
  }

  if ionized != 0 or freed != 0 { return false }
  if lit == 0 { kept <= carried } else { lit == before.gas.glow_energy and kept == carried - lit }
}

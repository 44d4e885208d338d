// What happens when an electron strikes an atom.
import ./gas { Energy, Gas }

pub type Effect = bounce | glow | ionize
pub type Percent = Int where 0 <= it <= 100

// The striker's energy is split three ways: what it `kept`, what the atom `absorbed`, and what it
// `passed_on` to an electron that it freed.
pub data Impact { effect: Effect, kept: Energy, absorbed: Energy, passed_on: Energy = 0 }

// A bounce warms the atom by one part in this many of the striker's energy.
const bounce_loss = 64

// `share` is how much of the leftover energy goes to a freed electron.
pub fn collide(gas: Gas, energy: Energy, share: Percent) -> Impact {
  claim (result.effect == :ionize) == (energy >= gas.ion_energy)
  claim (result.effect == :glow) == (gas.glow_energy <= energy < gas.ion_energy)
  claim if result.effect == :ionize { result.absorbed == gas.ion_energy }
  claim if result.effect == :glow { result.absorbed == gas.glow_energy }
  claim if result.effect == :bounce { result.absorbed == energy / bounce_loss }
  claim result.passed_on
    == (if result.effect == :ionize { (energy - gas.ion_energy) * share / 100 } else { 0 })

  // Whatever the thresholds are, a collision never makes energy or loses it.
  claim result.kept + result.absorbed + result.passed_on == energy

  if energy >= gas.ion_energy {
    leftover = energy - gas.ion_energy
    passed_on = leftover * share / 100
    Impact { effect: :ionize, kept: leftover - passed_on, absorbed: gas.ion_energy, passed_on }
  } else if energy >= gas.glow_energy {
    Impact { effect: :glow, kept: energy - gas.glow_energy, absorbed: gas.glow_energy }
  } else {
    absorbed = energy / bounce_loss
    Impact { effect: :bounce, kept: energy - absorbed, absorbed }
  }
}

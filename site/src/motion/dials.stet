// The settings of the transformer and the pump.
import ../rules/gas { Gas }

// A percentage of the voltage that suits the tube.
pub type Voltage = Int where 50 <= it <= 150
pub type Torr = Int where 6 <= it <= fullest

const fullest = 20

// With all of the usual voltage, an electron would fall this far to gain the energy to light an
// atom.
const shortest_fall: F32 = 11.4

pub data Dials { is_on: Bool = true, voltage: Voltage = 100, pressure: Torr = 13 }

// This is 1 at the usual voltage, and 0 while the power is off.
pub fn Dials.drive(self) -> F32 {
  if @is_on { F32(@voltage) / 100 } else { 0 }
}

// The volts across each unit of the tube's length. The transformer is chosen to suit the gas. It
// has a resistance of its own, so thick gas, which resists more, takes a larger share of its
// voltage.
pub fn Dials.mean_field(self, filling: Gas) -> F32 {
  share = @density() / (@density() + 1)
  @drive() * share * gas.in_electronvolts(filling.glow_energy) / shortest_fall
}

// How much of the room for atoms is filled, from 0 to 1.
pub fn Dials.density(self) -> F32 { F32(@pressure) / fullest }

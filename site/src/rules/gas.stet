// The gases that a tube can hold. Energy is counted in whole millionths of an electronvolt, so
// that none is lost to rounding when it changes hands.
import json { Json }

pub const electronvolt = 1_000_000
pub const most_energy = 1000 * electronvolt

pub type Energy = Int where 0 <= it <= most_energy

// It takes `glow_energy` to make an atom give visible light, and `ion_energy` to free one of its
// electrons. These are the real gases' figures, rounded.
pub table Gas | label: Str | glow_energy: Energy | ion_energy: Energy {
  neon        | "Neon"     | 18_700_000          | 21_600_000
  argon       | "Argon"    | 13_100_000          | 15_800_000
  helium      | "Helium"   | 23_000_000          | 24_600_000
  krypton     | "Krypton"  | 12_100_000          | 14_000_000
}

pub Gas is Json

claim every gas: Gas { 0 < gas.glow_energy < gas.ion_energy }

pub fn in_electronvolts(energy: Energy) -> F32 { F32(energy) / F32(electronvolt) }

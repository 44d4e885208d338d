// Power, the dials and the pace.
import ../lens { Magnification }
import ../motion/dials { Dials, Torr, Voltage }
import ../world { Pace }
import ./scene

pub var dials = Dials {}
pub live volts = scene.world.circuit.volts(@dials).round().to_int_clamped()

pub fn set_power(is_on: Bool) { @dials.is_on = is_on }

pub fn set_voltage(voltage: Voltage) { @dials.voltage = voltage }

pub fn set_pressure(pressure: Torr) { @dials.pressure = pressure }

// ## The pace

var chosen_pace = Pace.normal

// One electron is too quick to follow at the normal pace, so time slows down while one is followed,
// until the person chooses a pace.
var may_slow_down = false

live is_slowed = @may_slow_down and scene.magnification == :electron and @chosen_pace == :normal
pub live pace = if @is_slowed { Pace.slow } else { @chosen_pace }

pub fn set_pace(chosen: Pace) { (@chosen_pace, @may_slow_down) = (chosen, false) }

// Choosing One electron slows the pace afresh, even if the person had chosen Normal for the last.
pub fn choose_magnification(level: Magnification) {
  @may_slow_down = true
  scene.magnify(level)
}

// A sign's tubes, wired in series. The transformer feeds the first cathode and the last anode, and
// a link joins each other anode to the next cathode. A tube that's switched off would starve those
// after it, so the current goes round it by a bypass.
import shading { Vec2 }
import ../rules/plasma { Balance }
import ../tube/layout { Layout }
import ./dials { Dials }
import ./discharge { Discharge }
import ./feed { Feed, Tap }
import ./magnet { Magnet }

// A tube's own switch. `bypassed` counts the electrons that have gone round the tube.
type Switch { is_on: Bool = true, bypass: Tap = Tap(), bypassed: Int = 0 }

pub type Circuit { pub readonly discharges: List<Discharge>, switches: List<Switch> }
  claim @discharges.size >= 1 and @switches.size == @discharges.size
  // No tube comes or goes, and each keeps its own gas.
  claim every method {
    @discharges.size == old @discharges.size
      and every index, lit in old @discharges { @discharges[index].plasma.gas == lit.plasma.gas }
  }
  // Between steps, nothing enters or leaves a link.
  claim every method except [step] {
    every index in 1..@discharges.size { held(self, index) == held(old self, index) }
  }

// Each tube has its own seed, so that two alike don't flicker alike.
pub fn Circuit.new(layout: Layout) -> Circuit {
  claim result.has_gases_of(layout) and result.is_at_zero()

  Circuit {
    discharges: List.filled_by(layout.parts.size, index => {
      Discharge(layout.parts[index].shape, layout.parts[index].gas, index + 1)
    }),
    switches: List.filled(layout.parts.size, Switch {}),
  }
}

pub spec fn Circuit.has_gases_of(self, layout: Layout) -> Bool {
  @discharges.size == layout.parts.size
    and every index, part in layout.parts { @discharges[index].plasma.gas == part.gas }
}

// Says that no charge is anywhere, and that none has passed through a wire or a link.
pub spec fn Circuit.is_at_zero(self) -> Bool {
  every lit in @discharges {
    lit.plasma.electrons.is_empty()
      and lit.plasma.ions.is_empty()
      and lit.plasma.glass.all(charge => charge == 0)
      and lit.plasma.in_by_cathode == 0
      and lit.plasma.out_by_anode == 0
  }
}

pub fn Circuit.is_switched_on(self, index: Size) -> Bool { @switches[index].is_on }

// As with the power, the tube only feels this in its next step.
pub fn Circuit.switch(edit self, index: Size, is_on: Bool) {
  require index < @discharges.size

  @switches[index].is_on = is_on
}

// To a tube that's switched off, the power is off.
fn Circuit.dials_for(self, index: Size, dials: Dials) -> Dials {
  Dials { ..dials, is_on: dials.is_on and @is_switched_on(index) }
}

// The electrons that have come along the wire to a tube's cathode, less any that went back.
pub fn Circuit.inflow(self, index: Size) -> Int {
  @discharges[index].plasma.in_by_cathode + @switches[index].bypassed
}

// The electrons that have gone along the wire from a tube's anode, less any that came back.
pub fn Circuit.outflow(self, index: Size) -> Int {
  @discharges[index].plasma.out_by_anode + @switches[index].bypassed
}

// The electrons in the link that leads to a tube's cathode, which is negative if ions have left it
// short. A link keeps no count of its own, so it can't disagree with what has passed its two ends.
pub fn Circuit.held_for(self, index: Size) -> Int {
  require 1 <= index < @discharges.size

  @outflow(index - 1) - @inflow(index)
}

pub fn Circuit.step(edit self, dials: Dials, seconds: F32, magnet: Magnet? = none) {
  spec before = old self

  // With the power on, a link's cathode gives off just what the link holds. With it off, no cathode
  // gives off any.
  claim if dials.is_on {
    every index in 1..@discharges.size {
      given_off(before, self, index) == max(held(before, index), 0)
    }
  } else {
    every index in 0..@discharges.size { given_off(before, self, index) == 0 }
  }

  has_current = dials.is_on and @switches.any(switch => switch.is_on)

  // Going backward, each cathode sees its link as it was when the step began.
  for index in reverse 0..@discharges.size {
    invariant every done in index..@discharges.size {
      if not dials.is_on {
        given_off(before, self, done) == 0
      } else {
        done == 0 or given_off(before, self, done) == max(held(before, done), 0)
      }
    }

    feed: Feed = if index == 0 { :transformer } else { :link(@held_for(index)) }
    @discharges[index].step(@dials_for(index, dials), seconds, magnet: magnet, feed: feed)
    edit switch = @switches[index]
    if has_current and not switch.is_on {
      switch.bypassed += switch.bypass.draw_on(feed, dials, seconds)
    }
  }
}

// All that the link before a tube has taken in, less all that has left it.
spec fn held(circuit: Circuit, index: Int) -> Int {
  (before, after) = (circuit.discharges[index - 1].plasma, circuit.discharges[index].plasma)
  before.out_by_anode - after.in_by_cathode
}

spec fn given_off(before: Circuit, after: Circuit, index: Int) -> Int {
  after.discharges[index].plasma.given_off - before.discharges[index].plasma.given_off
}

pub fn Circuit.pump(edit self, dials: Dials) {
  for edit discharge in @discharges { discharge.pump(dials) }
}

pub fn Circuit.follow_one_near(edit self, index: Size, point: Vec2) {
  @discharges[index].follow_one_near(point)
}

// The tubes' balances, added up. What has left one tube for a link and not yet entered the next is
// in that link, so it counts among the wires.
pub fn Circuit.balance(self) -> Balance {
  claim result.gas == @discharges.sum(lit => lit.plasma.ions.size - lit.plasma.electrons.size)
  claim result.glass == @discharges.sum(lit => lit.plasma.glass.sum())
  claim result.wires
    == @discharges[0].plasma.in_by_cathode
      - @discharges[@discharges.size - 1].plasma.out_by_anode
      - range_list(1, @discharges.size).sum(index => held(self, index))
  claim result.gas + result.glass + result.wires == 0

  proof wires_add_up(self, @discharges.size)
  Balance {
    gas: @discharges.sum(discharge => discharge.plasma.balance().gas),
    glass: @discharges.sum(discharge => discharge.plasma.balance().glass),
    wires: @discharges.sum(discharge => discharge.plasma.balance().wires),
  }
}

// Among the first `count` tubes, each link's two ends add up to what it holds.
proof fn wires_add_up(circuit: Circuit, count: Int) {
  require 1 <= count <= circuit.discharges.size

  spec tubes = circuit.discharges
  claim tubes[..count].sum(lit => lit.plasma.in_by_cathode - lit.plasma.out_by_anode)
    == tubes[0].plasma.in_by_cathode
      - tubes[count - 1].plasma.out_by_anode
      - range_list(1, count).sum(index => held(circuit, index))

  if count > 1 { wires_add_up(circuit, count - 1) }
}

pub fn Circuit.volts(self, dials: Dials) -> F32 {
  var total: F32 = 0
  for index, lit in @discharges {
    total += @dials_for(index, dials).mean_field(lit.plasma.gas) * F32(lit.tube.length())
  }

  total
}

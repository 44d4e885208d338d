// A sign's tubes, wired in series. The transformer feeds the first cathode and the last anode, and
// a link joins each other anode to the next cathode. A tube that's switched off would starve those
// after it, so the current goes round it by a bypass.
import shading { Vec2 }
import ../rules/plasma { Balance }
import ../tube/layout { Layout }
import ./dials { Dials }
import ./discharge { Discharge }
import ./feed { Feed, Tap }
import ./magnet { Magnet }

// A tube's own switch. `bypassed` counts the electrons that have gone round the tube.
type Switch { is_on: Bool = true, bypass: Tap = Tap(), bypassed: Int = 0 }

pub type Circuit { pub readonly discharges: List<Discharge>, switches: List<Switch> }
  claim @discharges.size >= 1 and @switches.size == @discharges.size
  // No tube comes or goes, and each keeps its own gas.
  claim every method {
    @discharges.size == old @discharges.size and every index, discharge in old @discharges {
      @discharges[index].plasma.gas == discharge.plasma.gas
    }
  }
  // Between steps, nothing enters or leaves a link.
  claim every method except [step] {
    every index in 1..@discharges.size { held(self, index) == held(old self, index) }
  }
  // Neither the power nor the dials throw a tube's switch.
  claim every method except [switch] {
    every index, before in old @switches { @switches[index].is_on == before.is_on }
  }

// Each tube has its own seed, so that two alike don't flicker alike.
pub fn Circuit.new(layout: Layout) -> Circuit {
  claim result.has_gases_of(layout) and result.is_at_zero()

  Circuit {
    discharges: List.filled_by(layout.parts.size, index => {
      Discharge(layout.parts[index].shape, layout.parts[index].gas, index + 1)
    }),
    switches: List.filled(layout.parts.size, Switch {}),
  }
}

pub spec fn Circuit.has_gases_of(self, layout: Layout) -> Bool {
  @discharges.size == layout.parts.size
    and every index, part in layout.parts { @discharges[index].plasma.gas == part.gas }
}

// Says that no charge is anywhere, that none has passed through a wire or a link, and that every
// tube is switched on.
pub spec fn Circuit.is_at_zero(self) -> Bool {
  @switches.all(switch => switch.is_on and switch.bypassed == 0)
    and every discharge in @discharges {
      discharge.plasma.electrons.is_empty()
        and discharge.plasma.ions.is_empty()
        and discharge.plasma.glass.all(charge => charge == 0)
        and discharge.plasma.in_by_cathode == 0
        and discharge.plasma.out_by_anode == 0
    }
}

pub fn Circuit.is_switched_on(self, index: Size) -> Bool { @switches[index].is_on }

// As with the power, the tube only feels this in its next step.
pub fn Circuit.switch(edit self, index: Size, is_on: Bool) {
  require index < @discharges.size
  claim @has_only_switched(old self, index, is_on)

  @switches[index].is_on = is_on
}

// Says that one switch has been set, and that nothing else has changed in any tube or wire.
pub spec fn Circuit.has_only_switched(self, before: Circuit, index: Int, is_on: Bool) -> Bool {
  identical(@discharges, before.discharges) and every other, switch in before.switches {
    identical(@switches[other], if other == index { Switch { ..switch, is_on } } else { switch })
  }
}

// To a tube that's switched off, the power is off.
fn Circuit.dials_for(self, index: Size, dials: Dials) -> Dials {
  Dials { ..dials, is_on: dials.is_on and @is_switched_on(index) }
}

// The electrons that have come along the wire to a tube's cathode, less any that went back.
pub fn Circuit.inflow(self, index: Size) -> Int {
  @discharges[index].plasma.in_by_cathode + @switches[index].bypassed
}

// The electrons that have gone along the wire from a tube's anode, less any that came back.
pub fn Circuit.outflow(self, index: Size) -> Int {
  @discharges[index].plasma.out_by_anode + @switches[index].bypassed
}

// The electrons in the link that leads to a tube's cathode, which is negative if ions have left it
// short. A link keeps no count of its own, so it can't disagree with what has passed its two ends.
pub fn Circuit.held_for(self, index: Size) -> Int {
  require 1 <= index < @discharges.size

  @outflow(index - 1) - @inflow(index)
}

pub fn Circuit.step(edit self, dials: Dials, seconds: F32, magnet: Magnet? = none) {
  spec before = old self
  spec flows = dials.is_on and before.switches.any(switch => switch.is_on)

  // While the current flows, a link passes on just what it holds. Otherwise nothing is passed on.
  claim every index in 0..@discharges.size { passes_on(before, self, index, flows) }

  // A tube gets no field, no spark and nothing from its cathode unless both the power and its own
  // switch are on. Whatever happens to the others, it only gets a spark if it has just been off.
  claim every index, switch in before.switches {
    obeys(before.discharges[index], @discharges[index], dials.is_on and switch.is_on)
  }

  has_current = dials.is_on and @switches.any(switch => switch.is_on)

  // Going backward, each tube sees its link as it was when the step began.
  for index in reverse 0..@discharges.size {
    invariant every done in index..@discharges.size { passes_on(before, self, done, flows) }

    feed: Feed = if index == 0 { :transformer } else { :link(@held_for(index)) }
    @discharges[index].step(@dials_for(index, dials), seconds, magnet: magnet, feed: feed)
    edit switch = @switches[index]
    if has_current and not switch.is_on {
      switch.bypassed += switch.bypass.draw_on(feed, dials, seconds)
    }
  }
}

// All that the link before a tube has taken in, less all that has left it.
spec fn held(circuit: Circuit, index: Int) -> Int {
  (before, after) = (circuit.discharges[index - 1].plasma, circuit.discharges[index].plasma)
  taken_in = before.out_by_anode + circuit.switches[index - 1].bypassed
  taken_in - after.in_by_cathode - circuit.switches[index].bypassed
}

// Says what a tube drew from the wire to its cathode in a step. That all went into its gas if it's
// switched on, and all round it if it's off.
spec fn passes_on(before: Circuit, after: Circuit, index: Int, flows: Bool) -> Bool {
  given_off = after.discharges[index].plasma.given_off - before.discharges[index].plasma.given_off
  bypassed = after.switches[index].bypassed - before.switches[index].bypassed
  if not flows { return given_off == 0 and bypassed == 0 }
  (if before.switches[index].is_on { bypassed == 0 } else { given_off == 0 })
    and (index == 0 or given_off + bypassed == max(held(before, index), 0))
}

// Says that a tube was sparked in a step just if its power had come on, and that it got nothing if
// it had none.
spec fn obeys(before: Discharge, after: Discharge, is_powered: Bool) -> Bool {
  spark = if is_powered and not before.was_on { before.plasma.glass.size } else { 0 }
  after.was_on == is_powered
    and after.sparked_since(before) == spark
    and (is_powered
      or (after.field.is_gone() and after.plasma.given_off == before.plasma.given_off))
}

pub fn Circuit.pump(edit self, dials: Dials) {
  for edit discharge in @discharges { discharge.pump(dials) }
}

pub fn Circuit.follow_one_near(edit self, index: Size, point: Vec2) {
  @discharges[index].follow_one_near(point)
}

// The tubes' balances, added up. What has left one tube for a link and not yet entered the next is
// in that link, so it counts among the wires. What goes round a tube never leaves them.
pub fn Circuit.balance(self) -> Balance {
  claim result.gas
    == @discharges.sum(discharge => discharge.plasma.ions.size - discharge.plasma.electrons.size)
  claim result.glass == @discharges.sum(discharge => discharge.plasma.glass.sum())
  claim result.wires
    == @discharges[0].plasma.in_by_cathode
      + @switches[0].bypassed
      - @discharges[@discharges.size - 1].plasma.out_by_anode
      - @switches[@discharges.size - 1].bypassed
      - range_list(1, @discharges.size).sum(index => held(self, index))
  claim result.gas + result.glass + result.wires == 0

  proof wires_add_up(self, @discharges.size)
  Balance {
    gas: @discharges.sum(discharge => discharge.plasma.balance().gas),
    glass: @discharges.sum(discharge => discharge.plasma.balance().glass),
    wires: @discharges.sum(discharge => discharge.plasma.balance().wires),
  }
}

// Among the first `count` tubes, each link's two ends add up to what it holds.
proof fn wires_add_up(circuit: Circuit, count: Int) {
  require 1 <= count <= circuit.discharges.size

  spec tubes = circuit.discharges
  claim tubes[..count].sum(
    discharge => discharge.plasma.in_by_cathode - discharge.plasma.out_by_anode
  )
    == tubes[0].plasma.in_by_cathode
      + circuit.switches[0].bypassed
      - tubes[count - 1].plasma.out_by_anode
      - circuit.switches[count - 1].bypassed
      - range_list(1, count).sum(index => held(circuit, index))

  if count > 1 { wires_add_up(circuit, count - 1) }
}

pub fn Circuit.volts(self, dials: Dials) -> F32 {
  var total: F32 = 0
  for index, discharge in @discharges {
    total += @dials_for(index, dials).mean_field(discharge.plasma.gas)
      * F32(discharge.tube.length())
  }

  total
}

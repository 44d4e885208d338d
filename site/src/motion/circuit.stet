// A sign's tubes, wired in series. The transformer feeds the first cathode and the last anode, and
// a link joins each other anode to the next cathode.
import shading { Vec2 }
import ../rules/plasma { Balance }
import ../tube/layout { Layout }
import ./dials { Dials }
import ./discharge { Discharge, Feed }
import ./magnet { Magnet }

pub type Circuit { pub readonly discharges: List<Discharge> }
  claim @discharges.size >= 1

// Each tube has its own seed, so that two alike don't flicker alike.
pub fn Circuit.new(layout: Layout) -> Circuit {
  Circuit {
    discharges: List.filled_by(layout.parts.size, index => {
      Discharge(layout.parts[index].shape, layout.parts[index].gas, index + 1)
    }),
  }
}

// The electrons in the link that leads to a tube's cathode, which is negative if ions have left it
// short. A link keeps no count of its own, so it can't disagree with what has passed its two ends.
pub fn Circuit.held_for(self, index: Size) -> Int {
  require 1 <= index < @discharges.size

  @discharges[index - 1].plasma.out_by_anode - @discharges[index].plasma.in_by_cathode
}

pub fn Circuit.step(edit self, dials: Dials, seconds: F32, magnet: Magnet? = none) {
  spec before = old self

  // With the power on, a link's cathode gives off just what the link holds. With it off, no cathode
  // gives off any.
  claim if dials.is_on {
    every index in 1..@discharges.size {
      given_off(before, self, index) == max(before.held_for(index), 0)
    }
  } else {
    every index in 0..@discharges.size { given_off(before, self, index) == 0 }
  }

  // Going backward, each cathode sees its link as it was when the step began.
  for index in reverse 0..@discharges.size {
    feed: Feed = if index == 0 { :transformer } else { :link(@held_for(index)) }
    @discharges[index].step(dials, seconds, magnet: magnet, feed: feed)
  }
}

spec fn given_off(before: Circuit, after: Circuit, index: Int) -> Int {
  after.discharges[index].plasma.given_off - before.discharges[index].plasma.given_off
}

pub fn Circuit.pump(edit self, dials: Dials) {
  for edit discharge in @discharges { discharge.pump(dials) }
}

pub fn Circuit.follow_one_near(edit self, index: Size, point: Vec2) {
  @discharges[index].follow_one_near(point)
}

// The tubes' balances, added up. What has left one tube for a link and not yet entered the next is
// in that link, so it counts among the wires.
pub fn Circuit.balance(self) -> Balance {
  claim result.gas == @discharges.sum(lit => lit.plasma.ions.size - lit.plasma.electrons.size)
  claim result.glass == @discharges.sum(lit => lit.plasma.glass.sum())
  claim result.gas + result.glass + result.wires == 0

  Balance {
    gas: @discharges.sum(discharge => discharge.plasma.balance().gas),
    glass: @discharges.sum(discharge => discharge.plasma.balance().glass),
    wires: @discharges.sum(discharge => discharge.plasma.balance().wires),
  }
}

pub fn Circuit.volts(self, dials: Dials) -> F32 {
  @discharges.sum(
    discharge => dials.mean_field(discharge.plasma.gas) * F32(discharge.tube.length())
  )
}

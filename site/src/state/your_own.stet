// "Your own": the last sign that the person bent, added to or removed from.
import storage
import ../lens { Bench }
import ../tube/pattern { Pattern }
import ./tabs

// The pattern is saved in the browser. The bench is where the sign was last drawn, and is only
// known if that was in this tab, since the page opened.
pub data OwnSign { pattern: Pattern, bench: Bench? }

live slot = storage.slot("pattern", Pattern {}, on.outside_change: take_outside_change())
pub var bench: Bench? = none

// This is none if nothing has been saved that makes a sign.
pub live layout = @slot.value.layout()

pub fn current() -> OwnSign { OwnSign { pattern: @slot.value, bench: @bench } }

pub fn save(own: OwnSign) {
  @slot.set(own.pattern)
  @bench = own.bench
}

// A tab that's frozen, or kept for Back, doesn't hear what others save. This runs
// `take_outside_change` if it has missed anything, so each change to the sign begins with it.
pub fn catch_up() { @slot.read_again() }

fn take_outside_change() {
  @bench = none
  tabs.follow_other_tab()
}

// The changes that Undo takes back: a bend, an add or a removal.
import extra/undo
import ../lens { Bench }
import ../tube/layout { Layout }
import ../tube/pattern { Pattern }
import ./hanging { Shape }
import ./scene
import ./your_own { OwnSign }

// How things were before a change.
data Version { shape: Shape, hung: Layout, chosen: Size, own: OwnSign }

// Undo goes all the way back to the page's opening.
var history = undo.History<Version>.new(max_steps: Size.largest())
pub live can_undo = @history.can_undo()

fn present() -> Version {
  Version {
    shape: hanging.shape,
    hung: scene.world.layout,
    chosen: scene.chosen_tube,
    own: your_own.current(),
  }
}

fn change_to(version: Version) {
  your_own.save(version.own)
  hanging.hang(version.shape, version.hung, chosen: version.chosen)
}

// Hangs a sign that the person has made or changed, and saves it. The caller has to have caught up
// with other tabs before making it.
pub fn make_own(made: Layout, chosen: Size, bench: Bench?) {
  @history.record(present())
  own = OwnSign { pattern: Pattern.of(made), bench }
  change_to(Version { shape: :own, hung: made, chosen, own })
}

pub fn remove_tube() {
  your_own.catch_up()
  if scene.tube_count == 1 { return }
  var rest = copy scene.world.layout
  rest.remove(scene.chosen_tube)
  make_own(rest, max(scene.chosen_tube - 1, 0), hanging.bench)
}

pub fn take_back() {
  your_own.catch_up()
  var version = present()
  if @history.undo(edit version) { change_to(version) }
}

pub fn forget_all() { @history.clear() }

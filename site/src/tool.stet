// What the person is holding over the wall. A position here runs from (0, 0) to (1, 1) across the
// large view, and is none while the tool is out of the picture.
import shading { Vec2 }
import ./lens { Bench }
import ./tube/sketch { Sketch }

// It's the torch while a tube is being bent, and otherwise the magnet.
pub type Tool = magnet(position: Vec2?) | torch(Torch)

// `flame` is a position, and `bench` is that of the sign that's being added to, if it has one.
pub data Torch { flame: Vec2?, sketch: Sketch, bench: Bench? = none }

pub fn Tool.position(self) -> Vec2? {
  match self {
    :magnet(position) => position
    :torch(torch) => torch.flame
  }
}

pub fn Tool.move_to(edit self, position: Vec2?) {
  if edit self is :torch(torch) { torch.flame = position } else { self = :magnet(position) }
}

// Whether a tube is to be added, and its line hasn't been begun.
pub fn Tool.awaits_addition(self) -> Bool {
  self is :torch(torch) and torch.sketch.purpose == :addition and torch.sketch.line.is_empty()
}

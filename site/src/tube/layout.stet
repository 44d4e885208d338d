// The tubes that a sign is made of, in the order that they're wired.
import shading { Camera2d, Vec2 }
import ../rules/gas { Gas }
import ./tube { Allowance, Tube }

pub const most_tubes = 8

// One tube of a sign, with the line that it was bent along.
pub data Part { line: List<Vec2>, shape: Tube, gas: Gas }

pub type Layout { pub readonly parts: List<Part> }
  // However it's changed, a sign has from one to eight tubes, which share one allowance of glass.
  claim 1 <= @parts.size <= most_tubes
  claim @parts.sum(part => part.shape.length()) <= tube.longest

pub fn Layout.new(take first: Part) -> Layout {
  claim identical(result.parts, [first])

  Layout { parts: [first] }
}

// This is none if there are no parts, or more than a sign has room for.
pub fn Layout.of(parts: [Part]) -> Layout? {
  claim if result is some(sign) { identical(sign.parts, parts) }

  glass = parts.sum(part => part.shape.length())
  if 1 <= parts.size <= most_tubes and glass <= tube.longest { Layout { parts } } else { none }
}

pub fn Layout.glass_left(self) -> Allowance {
  tube.longest - @parts.sum(part => part.shape.length())
}

// Why no tube can be added.
pub type Obstacle = too_many_tubes | too_little_glass

pub fn Layout.obstacle(self) -> Obstacle? {
  claim (result is none) == (@parts.size < most_tubes and @glass_left() >= tube.shortest)

  if @parts.size == most_tubes { return :too_many_tubes }
  if @glass_left() < tube.shortest { :too_little_glass } else { none }
}

pub fn Layout.has_room_for(self, shape: Tube) -> Bool {
  @parts.size < most_tubes and shape.length() <= @glass_left()
}

pub fn Layout.add(edit self, take part: Part) {
  require @has_room_for(part.shape)
  claim identical(@parts, old @parts + [part])

  @parts.push(part)
}

pub fn Layout.remove(edit self, index: Size) {
  require index < @parts.size and @parts.size > 1
  claim identical(@parts, (old @parts)[..index] + (old @parts)[index + 1..])

  _ = @parts.remove(index)
}

pub fn Layout.refill(edit self, index: Size, filling: Gas) {
  require index < @parts.size
  claim @parts.size == old @parts.size and every other, part in old @parts {
    identical(@parts[other], if other == index { Part { ..part, gas: filling } } else { part })
  }

  @parts[index].gas = filling
}

// ## On the wall

// The smallest rectangle that holds every tube's bore, with a margin on each side.
pub fn Layout.bounds(self, margin: F32 = 0) -> Camera2d {
  points = @parts.flat_map(part => part.shape.joints.map(joint => joint.point))
  tube.bounds_around(points, tube.radius + margin)
}

// The tubes' spines, one after another.
pub fn Layout.spine(self) -> List<Vec2> { @parts.flat_map(part => part.shape.spine()) }

// The index of the tube that's nearest to a point, or of the one in front if several are as near.
pub fn Layout.index_nearest(self, point: Vec2) -> Size {
  claim result < @parts.size

  var nearest = 0, least = F32.max_value()
  for index, part in @parts {
    distance = part.shape.distance_to(point)
    if distance <= least { (nearest, least) = (index, distance) }
  }

  nearest
}

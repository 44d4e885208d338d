// The shape of a glass tube. A length of 1 is about the distance between two atoms.
//
// A *place* in the tube has x along it from the cathode, and y across it from the middle. A *point*
// is on the wall that the sign hangs on. The gas only uses places, so a tube can cross over itself.
import shading { Camera2d, Vec2, direction, vec2 }

pub const radius = 8
pub const outer_radius: F32 = 9.6

// The glass goes on this far past each end of the gas, to hold an electrode.
pub const electrode_length: F32 = 14

// The field and the charge on the glass are kept for slices of this length.
pub const slice_length = 4
pub const shortest = 64
pub const longest = 2400

// A length of glass that may be used. A whole sign has enough for the longest tube.
pub type Allowance = Int where 0 <= it <= longest

// The radius of the tightest bend. It's more than the tube's own, so the glass never kinks.
pub const tightest_bend = 12

// `curvature` is how far the tube turns before the next joint, in radians toward positive y.
pub data Joint { point: Vec2, forward: Vec2, curvature: F32 }

// The joints are 1 apart.
pub data Tube { joints: List<Joint> }
  where shortest < joints.size <= longest + 1 and joints.size % slice_length == 1

// The joint after this one, which goes straight on.
pub fn Joint.next(self) -> Joint {
  Joint {
    point: @point + @forward.rotate(direction(@curvature / 2)),
    forward: @forward.rotate(direction(@curvature)).normalize_or_zero(),
    curvature: 0,
  }
}

pub fn Tube.length(self) -> Size { @joints.size - 1 }

pub fn Tube.slice_count(self) -> Size { @length() / slice_length }

// A place that's past an end counts as being in the slice at that end.
pub fn Tube.slice_at(self, along: F32) -> Size {
  // The place is in that slice, give or take a hundredth for rounding.
  claim if 0 <= along <= F32(@length()) {
    -0.01 <= F64(along) - F64(result) * slice_length <= slice_length + 0.01
  }

  (along / slice_length).to_int_clamped(0, @slice_count() - 1)
}

pub fn Tube.middle_of(self, slice: Size) -> Vec2 {
  @joints[slice * slice_length + slice_length / 2].point
}

pub fn Tube.joint_at(self, along: F32) -> read Joint { @joints[along.to_int_clamped(0, @length())] }

// The direction from the cathode toward the anode, at a distance along the tube.
pub fn Tube.forward_at(self, along: F32) -> Vec2 {
  index = along.to_int_clamped(0, @length() - 1)
  @joints[index].forward.mix(@joints[index + 1].forward, along - F32(index))
}

pub fn Tube.point_at(self, place: Vec2) -> Vec2 {
  index = place.x.to_int_clamped(0, @length() - 1)
  between(@joints[index], @joints[index + 1], place.x - F32(index), place.y)
}

// The point that's a `fraction` of the way from one joint to the next, and `across` to the side.
pub fn between(from: Joint, to: Joint, fraction: F32, across: F32) -> Vec2 {
  sideways = from.forward.mix(to.forward, fraction.clamp(0, 1)).perpendicular()
  from.point.mix(to.point, fraction) + sideways * across
}

// How far along the tube it comes nearest to a point.
pub fn Tube.along_nearest(self, point: Vec2) -> F32 {
  var nearest = 0, least = F32.max_value()
  for index, joint in @joints {
    distance = (joint.point - point).length()
    if distance < least { (nearest, least) = (index, distance) }
  }

  F32(nearest)
}

// How far a point is from the middle of the glass, which runs on through each electrode.
pub fn Tube.distance_to(self, point: Vec2) -> F32 {
  var least = F32.max_value(), along = -electrode_length
  while along <= F32(@length()) + electrode_length {
    least = min(least, (@point_at(vec2(along, 0)) - point).length())
    along += 1
  }

  least
}

// The point in the middle of the bore that's nearest to another.
pub fn Tube.point_nearest(self, point: Vec2) -> Vec2 { @point_at(vec2(@along_nearest(point), 0)) }

pub fn bounds_around(points: [Vec2], margin: F32) -> Camera2d {
  var low = points[0], high = points[0]
  for point in points { (low, high) = (low.min(point), high.max(point)) }
  Camera2d { top_left: low - margin, size: high - low + 2 * margin }
}

// Points along the middle of the tube, a slice apart, from the tip of one electrode to the other's.
// The glass is what's within its outer radius of the line through them.
pub fn Tube.spine(self) -> List<Vec2> {
  count = ((F32(@length()) + 2 * electrode_length) / slice_length).to_int_clamped(0, longest)
  List.filled_by(
    count + 1,
    index => @point_at(vec2(F32(index * slice_length) - electrode_length, 0)),
  )
}

// How many of the spine's points are in the cathode.
const points_in_cathode = (electrode_length / slice_length).ceil().to_int_clamped(0, longest)

// The index in the spine of a slice's point.
pub fn spine_index(slice: Size) -> Size { points_in_cathode + slice }

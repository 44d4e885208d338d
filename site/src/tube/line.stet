// A line that someone has drawn, measured along its length.
import shading { Vec2 }

// `distances` has how far along the line each point is.
pub type Line { pub readonly points: [Vec2], pub readonly distances: List<F32> }

pub fn Line.new(points: [Vec2]) -> Line {
  require points.size > 0

  var distances: List<F32> = [0]
  for index in 1..points.size {
    distances.push(distances[index - 1] + (points[index] - points[index - 1]).length())
  }

  Line { points, distances }
}

pub fn Line.length(self) -> F32 { @distances[@distances.size - 1] }

// How many of the points come no later than a distance along the line.
pub fn Line.count_up_to(self, along: F32) -> Size {
  @distances.partition_point(distance => distance <= along)
}

// A distance that's past an end gives that end.
pub fn Line.point_at(self, along: F32) -> Vec2 {
  next = @count_up_to(along)
  if next == 0 { return @points[0] }
  if next == @points.size { return @points[next - 1] }
  (from, to) = (@distances[next - 1], @distances[next])
  @points[next - 1].mix(@points[next], (along - from) / (to - from))
}

// The part of the line between two distances along it.
pub fn Line.between(self, from: F32, to: F32) -> List<Vec2> {
  if to < from { return [] }
  [@point_at(from)] + @points[@count_up_to(from)..@count_up_to(to)] + [@point_at(to)]
}

import ../helpers/samples

test "the tubes share the glass, and one more needs enough for the shortest" {
  (lengths, left, obstacle) = each(
    ([1504, 400], 496, none),
    ([2000, 336], 64, none),
    ([2000, 340], 60, some(Obstacle.too_little_glass)),
  )

  sign = samples.rows(lengths.map(length => (F32(length), Gas.neon)))
  expect sign.glass_left() == left and sign.obstacle() == obstacle
  expect sign.has_room_for(samples.straight(64)) == (obstacle is none)
}

test "a ninth tube has to wait until one is removed, and the rest keep their order" {
  var sign = samples.rows(List.filled_by(8, index => (F32(64 + 4 * index), Gas.neon)))
  expect sign.obstacle() == :too_many_tubes and not sign.has_room_for(samples.straight(64))
  sign.remove(2)
  expect sign.obstacle() is none
  expect sign.parts.map(part => part.shape.length()) == [64, 68, 76, 80, 84, 88, 92]
}

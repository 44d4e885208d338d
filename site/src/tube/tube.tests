import ../helpers/samples

test "the spine has a point in the middle of each slice" {
  shape = samples.bent([vec2(0, 0), vec2(100, 0), vec2(100, 50)])
  spine = shape.spine()
  for slice in 0..shape.slice_count() { expect spine[spine_index(slice)] == shape.middle_of(slice) }
}

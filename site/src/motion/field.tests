import shading { vec2 }
import ../helpers/samples
import ../rules/plasma { Electron, Scatter }

// A tube of 25 slices, with a cloud of ions and twice as many electrons in slice 12.
fn field_around_cloud(ion_count: Int, mean_field: F32) -> Field {
  (at, heading) = (vec2(50, 0), vec2(1, 0))
  var cloud = Plasma(:neon, 0), field = Field(25)
  for _ in 0..ion_count {
    cloud.release(:cathode, Electron { at, heading, energy: 30_000_000 })
    cloud.strike(cloud.electrons.size - 1, at, Scatter {
      heading,
      freed_heading: heading,
      share: 0,
    })
  }

  field.step(cloud, samples.straight(100), mean_field, memory)
  field
}

test "the field in an empty tube is even" {
  expect field_around_cloud(0, 0.5).slices.all(slice => slice == Conditions { push: 0.5 })
}

test "a cloud of ions pulls electrons in and holds them back, and adds no voltage" {
  slices = field_around_cloud(10, 0.5).slices
  expect slices[11].push > 0.9 and slices[13].push < 0.1
  expect slices.sum(slice => slice.push).is_near(25 * 0.5, 0.001)
  expect slices[12].ion_crowd.is_near(2.5, 0.001) and slices[12].electron_crowd.is_near(5, 0.001)
}

test "there's no field while the power is off" {
  expect field_around_cloud(10, 0).slices.all(slice => slice.push == 0)
}

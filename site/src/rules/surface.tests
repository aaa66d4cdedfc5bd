import ./fixtures { at }

fn height(x: F64, y: F64, height: Height) -> SpotHeight { SpotHeight { spot: at(x, y), height } }

test "three heights give a plane" {
  surface = Surface.through([height(0, 0, 100), height(10, 0, 200), height(0, 20, 60)])
    else panic("no surface")
  expect surface.height_at(5.0, 10.0).is_near(130.0, 1e-6)
  expect surface.height_at(-10.0, 40.0).is_near(-80.0, 1e-6)
}

test "the surface passes through every height" (levels: [Height; 12]) {
  heights = List.filled_by(12, i => height(F64(i % 3) * 7.5, F64(i / 3) * 6.0, levels[i]))
  surface = Surface.through(heights) else panic("no surface")
  for it in heights {
    found = surface.height_at(in_paces(it.spot.x), in_paces(it.spot.y))
    expect (found - F64(it.height)).abs() < 0.01
  }
}

test "heights along one line give no surface" {
  expect Surface.through([]) is none
  expect Surface.through([height(0, 0, 0), height(5, 5, 0)]) is none
  expect Surface.through([height(0, 0, 0), height(0.9, 10, 40), height(0, 20, 90)]) is none
  expect Surface.through([height(0, 0, 0), height(1.0, 10, 40), height(0, 20, 90)]) is not none
}

import ../rules/fixtures { at, oblong, outline_of }

test "a green is centered with its front at the bottom, and a press finds its way back" {
  frame = Frame.around(outline_of(oblong()))
  expect (frame.x(0), frame.y(0), frame.x(2400), frame.y(3000)) == (200.0, 875.0, 800.0, 125.0)
  expect frame.point_at(0.3, 0.75) == at(4, 5)
  expect frame.point_at(-2.0, 9.0) == at(-8, -5)
}

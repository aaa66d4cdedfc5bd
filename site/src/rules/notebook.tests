import ./fixtures { at }

test "figures can be parted by commas, tabs or spaces, with blank lines between" {
  expect read_corners("0, 0\r\n\n-12.5\t3\n 4 ; 30.25 \n0 0\n")
    == [at(0, 0), at(-12.5, 3), at(4, 30.25)]
  expect read_heights("1, 2, -3.4") == [SpotHeight { spot: at(1, 2), height: -34 }]
}

test "a line that can't be read is named" {
  expect read_corners("0, 0\n\n1") fails BadLine { number: 3 }
  expect read_corners("x, y\n0, 0") fails BadLine { number: 1 }
  expect read_corners("3,5; 4,5") fails BadLine { number: 1 }
  for line in ["61, 0, 0", "0, 0", "0, 0, NaN", "0, inf, 0", "0, 0, 1e30"] {
    expect read_heights(line) fails BadLine { number: 1 }
  }
}

test "figures are written without spare zeros" {
  expect write_heights([SpotHeight { spot: at(-0.05, 20), height: 125 }]) == "-0.05, 20, 12.5"
}

test "what's written reads back the same" (heights: List<SpotHeight>) {
  expect read_heights(write_heights(heights)) == heights
}

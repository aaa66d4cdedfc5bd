import ./fixtures { at, diamond, horseshoe, oblong, outline_of }

fn paces_to(corners: [Point], spot: Point) -> Paces? {
  places_on(outline_of(corners)).first_where(place => place.spot == spot)?.paces
}

test "an oblong has a place at every whole pace inside it" {
  expect places_on(outline_of(oblong())).size == 23 * 29
  expect paces_to(oblong(), at(5, 8)) == Paces { on: 8, across: 5, edge: :left }
  expect paces_to(oblong(), at(12, 1)) == Paces { on: 1, across: 12, edge: :left }
  expect paces_to(oblong(), at(13, 29)) == Paces { on: 29, across: 11, edge: :right }
}

test "paces are counted from the front, and from the edge that's level with the hole" {
  // Nine paces on, the diamond is twelve wide.
  expect paces_to(diamond(), at(-2, 11.5)) == Paces { on: 9, across: 4, edge: :left }
  expect paces_to(diamond(), at(4, 11.5)) == Paces { on: 9, across: 2, edge: :right }
}

test "in the middle of a row, two places are never less than half a pace apart" {
  for (width, expected) in [
    (4.0, [100, 200, 300]),
    (4.49, [100, 200, 349]),
    (4.5, [100, 200, 250, 350]),
  ] {
    places = places_on(outline_of([at(0, 0), at(width, 0), at(width, 2), at(0, 2)]))
    expect places.map(place => Int(place.spot.x)) == expected
  }
}

test "there's no place in a bay" {
  expect paces_to(horseshoe(), at(20, 20)) == Paces { on: 20, across: 4, edge: :right }
  expect paces_to(horseshoe(), at(12, 20)) is none
  expect walk(outline_of(horseshoe()), Paces { on: 20, across: 12, edge: :left }) is none
}

test "walking a place's paces ends at its spot" {
  for corners in [oblong(), diamond(), horseshoe()] {
    outline = outline_of(corners)
    expect places_on(outline).all(place => walk(outline, place.paces) == place.spot)
  }
}

test "paces that leave the green lead nowhere" (on: Int, across: Int, edge: Edge) {
  end = walk(outline_of(oblong()), Paces { on, across, edge })
  if not (0 <= on <= 30 and 0 <= across <= 24) { expect end is none }
}

test "a place's side goes by the width of the green where it is" {
  places = places_on(outline_of(diamond()))
  expect places.first_where(place => place.spot == at(-3, 11.5))?.zone.label() == "Front left"
  expect places.first_where(place => place.spot == at(-3, 17.5))?.zone.label() == "Middle center"
}

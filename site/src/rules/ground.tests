import ./fixtures { at, ground_of, level, oblong }
import ./surface { SpotHeight }

fn survey_of(corners: [Point], heights: [SpotHeight] = []) -> Survey {
  Survey { corners, is_rounded: false, heights }
}

test "a survey that makes no sense is refused, with the reason" {
  expect Ground.of(survey_of([at(0, 0), at(9, 9)])) fails :too_few_corners
  expect Ground.of(survey_of([at(0, 0), at(9, 0), at(0, 9), at(9, 9)])) fails :tangled
  expect Ground.of(survey_of([at(0, 0), at(1, 0), at(0, 1)])) fails :too_small
  expect Ground.of(survey_of(List.filled(101, at(0, 0)))) fails :too_many_corners

  reading = SpotHeight { spot: at(3.5, 3.5), height: 0 }
  expect Ground.of(survey_of(oblong(), level() + [reading])) fails :crowded_heights
  expect Ground.of(survey_of(oblong(), List.filled(201, reading))) fails :too_many_heights
}

test "an outline can be entered before its heights" {
  expect ground_of(oblong(), []).terrain is none
  expect ground_of(oblong(), level()).terrain is not none
}

test "a rounded outline passes through its corners, and bulges between them" {
  outline = Ground.of(Survey { ..survey_of(oblong()), is_rounded: true }).outline
  expect oblong().all(corner => outline.distance_to(corner) == 0)

  // Halfway along a side, the curve stands off by an eighth of the distance to the far side.
  expect outline.bounds.front == -375 and outline.bounds.right == 2700
}

test "a point off the green snaps to the nearest place on it" {
  ground = ground_of(oblong(), [])
  expect ground.place_nearest(at(7.4, 9.6)).spot == at(7, 10)
  expect ground.place_nearest(at(50, -9)).spot == at(23, 1)
}

test "any corners give a ground or a reason" (corners: [(i8, i8); 4], is_rounded: Bool) {
  points = corners.map(((x, y)) => at(F64(x) / 16.0, F64(y) / 16.0))
  ground = Ground.of(Survey { corners: points, is_rounded, heights: [] }) catch _ { return }
  expect ground.places.all(place => paces.walk(ground.outline, place.paces) == place.spot)
}

fn refusal_of(corners: [Point], is_rounded: Bool) -> SurveyProblem? {
  _ = Ground.of(Survey { corners, is_rounded, heights: [] }) catch problem { return problem }
  none
}

test "a curve that loops between two close points is blamed on the curve" {
  corners = [at(0, 0), at(1, 0), at(12, 15), at(0, 30), at(-12, 15)]
  expect refusal_of(corners, false) is none
  expect refusal_of(corners, true)?.message
    == "The curve through these points crosses itself. Space them more evenly, or turn the curve off in the figures."
}

test "an outline is only called tangled if its own points are" (corners: [(i8, i8); 5]) {
  points = corners.map(((x, y)) => at(F64(x) / 16.0, F64(y) / 16.0))
  if refusal_of(points, true) == SurveyProblem.tangled {
    expect refusal_of(points, false) == SurveyProblem.tangled
  }
}

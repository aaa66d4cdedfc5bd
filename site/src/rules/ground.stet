// A survey that makes sense, with all that's worked out from it.
import ./geometry { Point }
import ./outline { Outline }
import ./paces { Place, are_all_places, is_place_on, places_on }
import ./survey { Survey, max_corners, max_heights }
import ./terrain { Terrain }

// There's no terrain until there are enough spot heights.
pub type Ground {
  pub readonly survey: Survey,
  pub readonly outline: Outline,
  pub readonly places: List<Place>,
  pub readonly terrain: Terrain?,
}
  // The outline and the slopes are never out of step with the survey.
  claim @outline.joins(@survey.edge_points())
  claim identical(@terrain, Terrain.over(@outline.bounds, @survey.heights))
  claim @places.size > 0
  claim every place in @places { is_place_on(@outline, place) }
  claim are_all_places(@outline, @places)

pub table SurveyProblem | message: Str {
  too_few_corners       | "An outline needs at least three points."
  too_many_corners      | "An outline can have up to 100 points."
  tangled               | "The outline can't cross or touch itself."
  looping_curve         | "The curve through these points crosses itself. Space them more evenly, or turn the curve off in the figures."
  too_small             | "That outline leaves no room for a hole."
  too_many_heights      | "A green can have up to 200 spot heights."
  crowded_heights       | "Spot heights have to be at least a pace apart."
}

pub fn Ground.of(survey: Survey) -> Ground {
  claim if succeeds { result.survey == survey }

  if survey.corners.size < 3 { fail SurveyProblem.too_few_corners }
  if survey.corners.size > max_corners { fail SurveyProblem.too_many_corners }
  if survey.heights.size > max_heights { fail SurveyProblem.too_many_heights }
  if survey.has_crowded_heights() { fail SurveyProblem.crowded_heights }

  outline = Outline.through(survey.edge_points()) else {
    if Outline.through(survey.corners) is none { fail SurveyProblem.tangled }
    fail SurveyProblem.looping_curve
  }

  places = places_on(outline)
  if places.is_empty() { fail SurveyProblem.too_small }
  Ground { survey, outline, places, terrain: Terrain.over(outline.bounds, survey.heights) }
}

pub fn Ground.place_nearest(self, point: Point) -> Place {
  claim @places.has(result)
  claim every place in @places {
    result.spot.distance_squared(point) <= place.spot.distance_squared(point)
  }

  @places.min_by(place => place.spot.distance_squared(point)) else panic("a green has places")
}

// The next place in a direction, which is 1, 0 or -1 each way. A step sideways keeps to its row.
pub fn Ground.place_beside(self, spot: Point, across: Int, on: Int) -> Place? {
  ahead = @places.filter(place => {
    (place.spot.y - spot.y).sign() == on
      and (across == 0 or (place.spot.x - spot.x).sign() == across)
  })

  ahead.min_by(place => ((place.spot.y - spot.y).abs(), (place.spot.x - spot.x).abs()))
}

// Only the survey is saved, and the rest is worked out again.
pub Ground is StandIn {
  fn stand_in(self) -> Survey { @survey }

  fn from_stand_in(take survey: Survey) -> Ground? {
    Ground.of(survey) catch _ { return none }
  }
}

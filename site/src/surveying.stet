// Changes to the chosen green's survey.
import widgets/toasts
import ./changes
import ./rules/geometry { Point }
import ./rules/ground { Ground }
import ./rules/survey { Survey }
import ./selection

// The part of the survey that's being worked on. Its points are known by where they are, so one
// that an undo has taken away is simply not found.
pub table Part | label: Str {
  outline      | "Outline"
  heights      | "Spot heights"
}

pub fn Part.points(self, survey: Survey) -> List<Point> {
  match self {
    :outline => copy survey.corners
    :heights => survey.heights.map(reading => reading.spot)
  }
}

pub fn Part.move_point(self, edit survey: Survey, from: Point, to: Point) {
  index = @points(survey).find(from) else return
  match self {
    :outline => survey.corners[index] = to
    :heights => survey.heights[index].spot = to
  }
}

pub fn Part.remove_point(self, edit survey: Survey, point: Point) {
  match self {
    :outline => survey.corners.retain(corner => corner != point)
    :heights => survey.heights.retain(reading => reading.spot != point)
  }
}

// Fails with a SurveyProblem, and changes nothing, if the survey would no longer make sense.
pub fn resurvey(make_change: fn(edit Survey)) {
  var survey = copy selection.green.ground.survey
  make_change(edit survey)
  changes.set_ground(Ground.of(survey))
}

// The same, for a gesture, which has no form to show a problem in.
pub fn resurvey_or_warn(make_change: fn(edit Survey)) -> Bool {
  resurvey(make_change) catch problem {
    toasts.show(problem.message, kind: :warning)
    return false
  }

  true
}

// Changes to the chosen green's survey.
import ./planner
import ./rules/ground { Ground }
import ./rules/survey { Survey }

// Fails with a SurveyProblem, and changes nothing, if the survey would no longer make sense.
pub fn resurvey(make_change: fn(edit Survey)) {
  var survey = copy planner.green.ground.survey
  make_change(edit survey)
  ground = Ground.of(survey)
  planner.change_green(green => green.set_ground(ground))
}

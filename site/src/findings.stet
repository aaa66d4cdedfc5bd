// What each check found at a hole, in words.
import ./rules/fairness { Check }
import ./rules/green { Green, Hole }
import ./rules/policy { Policy }
import ./rules/standards { breaks_a_rule }
import ./wording

pub data Finding { key check: Check, title: Text, detail: Text, is_problem: Bool }

pub table title_of(check: Check) -> Str {
  :edge  => "Edge"
  :slope => "Slope"
  :area  => "Saved areas"
  :rest  => "Old cups"
  :wear  => "Foot traffic"
}

pub fn findings(green: Green, policy: Policy, hole: Hole) -> List<Finding> {
  claim result.any(finding => finding.is_problem) == breaks_a_rule(green, policy, hole)

  problems = fairness.problems_with(green, policy, hole)
  Check.all.map(check => Finding {
    check,
    title: title_of(check),
    detail: detail_of(check, green, policy, hole),
    is_problem: problems.has(check),
  })
}

fn detail_of(check: Check, green: Green, policy: Policy, hole: Hole) -> Text {
  spot = hole.place.spot
  match check {
    :edge => {
      // Rounding down keeps a hole that's just short of the margin from seeming to meet it.
      distance = wording.tenths(green.ground.outline.distance_to(spot) / 10)
      "{distance} paces away, and needs {policy.edge_margin}"
    }
    :slope => match fairness.slope_around(green, policy, spot) {
      some(slope) =>
        "{wording.slope(slope)} at most, and the limit is {wording.slope(policy.max_slope)}"
      none => "Unknown, with too few spot heights here"
    }
    :area => match fairness.area_over(green, hole.day, spot) {
      some(area) => "Inside {area.name}"
      none => "Clear of them"
    }
    :rest => match fairness.resting_cup_near(green, policy, hole.day, spot) {
      some(cup) => "Near the cup of {wording.month_and_day(cup.day)}, which is still recovering"
      none => "None recovering within {policy.rest_radius.with_noun("pace")}"
    }
    :wear => "{fairness.wear_percent(green, policy, hole.day, spot)}% of the wear limit"
  }
}

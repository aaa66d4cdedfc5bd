// What each check found at a hole, in words.
import ./rules/fairness { Check }
import ./rules/green { Green, Hole }
import ./rules/policy { Day, Policy }
import ./rules/standards { breaks_a_rule }
import ./rules/tournament { Tournament, tournament_on }
import ./wording

pub data Finding { key check: Check, title: Text, detail: Text, is_problem: Bool }

pub table title_of(check: Check) -> Str {
  :edge  => "Edge"
  :slope => "Slope"
  :area  => "Saved areas"
  :rest  => "Old cups"
  :wear  => "Foot traffic"
  :held  => "Held turf"
}

// Held turf is only mentioned on a day when a pin holds some against this hole.
pub fn findings(
  green: Green,
  tournaments: [Tournament],
  policy: Policy,
  hole: Hole,
) -> List<Finding> {
  claim result.any(finding => finding.is_problem) == breaks_a_rule(green, policy, hole)

  problems = fairness.problems_with(green, policy, hole)
  is_any_held =
    hole.origin != :pin and green.holes.any(pin => fairness.is_holding(pin, policy, hole.day))
  Check.all.filter(check => check != :held or is_any_held).map(check => Finding {
    check,
    title: title_of(check),
    detail: detail_of(check, green, tournaments, policy, hole),
    is_problem: problems.has(check),
  })
}

fn detail_of(
  check: Check,
  green: Green,
  tournaments: [Tournament],
  policy: Policy,
  hole: Hole,
) -> Text {
  spot = hole.place.spot
  match check {
    :edge => {
      // Rounding down keeps a hole that's just short of the margin from seeming to meet it.
      distance = wording.tenths(green.ground.outline.distance_to(spot) / 10)
      "{distance} paces away, and needs {policy.edge_margin}"
    }
    :slope => match fairness.slope_around(green, policy, spot) {
      some(slope) =>
        "{wording.slope(slope)} at most, and the limit is {wording.slope(policy.max_slope)}"
      none => "Unknown, with too few spot heights here"
    }
    :area => match fairness.area_over(green, hole.day, spot) {
      some(area) => "Inside {area.name}"
      none => "Clear of them"
    }
    :rest => match fairness.resting_cup_near(green, policy, hole.day, spot) {
      some(cup) => "Near the cup of {wording.month_and_day(cup.day)}, which is still recovering"
      none => "None recovering within {policy.rest_radius.with_noun("pace")}"
    }
    :wear => "{fairness.wear_percent(green, policy, hole.day, spot)}% of the wear limit"
    :held => {
      pin = fairness.pin_harmed(green, policy, hole.day, spot) else return "Leaves the pins fresh"
      its_name = "the {name_on(tournaments, pin.day)} pin of {wording.month_and_day(pin.day)}"
      if fairness.pin_near(green, policy, hole.day, spot) is none
          and fairness.wear_on_pin(green, policy, hole.day, spot, pin) is some(total) {
        "Brings {its_name} to {total / policy.wear_limit}% of the wear limit"
      } else {
        "Within {policy.rest_radius.with_noun("pace")} of {its_name}"
      }
    }
  }
}

// The name of the tournament whose pin this hole is too near to, or wears out.
pub fn tournament_harmed(
  green: Green,
  tournaments: [Tournament],
  policy: Policy,
  hole: Hole,
) -> Text? {
  if hole.origin == :pin { return none }
  pin = try fairness.pin_harmed(green, policy, hole.day, hole.place.spot)
  name_on(tournaments, pin.day)
}

fn name_on(tournaments: [Tournament], day: Day) -> Text {
  tournament_on(tournaments, day)?.name else panic("a pin has no tournament")
}

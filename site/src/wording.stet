// How the page writes its figures.
import locale
import ./rules/paces { Paces }
import ./rules/plan { Plan }
import ./rules/policy { Day, date_of }
import ./rules/tournament { Refusal, Tournament, most_days_ahead }

// As on a pin sheet: "18 · 6L" is 18 paces on, and 6 from the left.
pub fn short_paces(paces: Paces) -> Text { "{paces.on} · {paces.across}{paces.edge.letter}" }

pub fn long_paces(paces: Paces) -> Text {
  "{paces.on} on, {paces.across} from the {paces.edge.name}"
}

pub fn weekday(day: Day) -> Text { locale.date(date_of(day), :weekday) }

pub fn short_weekday(day: Day) -> Text { locale.date(date_of(day), :short_weekday) }

pub fn month_and_day(day: Day) -> Text { locale.date(date_of(day), :month_and_day) }

pub fn weekday_and_date(day: Day) -> Text { "{weekday(day)}, {month_and_day(day)}" }

// Beyond the week, the weekday alone wouldn't say which day it is.
pub fn day_in(plan: Plan, day: Day) -> Text {
  if day > plan.last_day() { weekday_and_date(day) } else { weekday(day) }
}

pub fn full_date(day: Day) -> Text { locale.date(date_of(day), :full) }

// Writes a number of tenths with its decimal place.
pub fn tenths(count: Int) -> Text { (F64(count) / 10.0).to_fixed(1) }

pub fn slope(tenths_of_percent: Int) -> Text { "{tenths(tenths_of_percent)}%" }

pub fn round(tournament: Tournament, day: Day) -> Text {
  "Round {tournament.round_on(day)} of {tournament.rounds}"
}

pub fn refusal(reason: Refusal) -> Text {
  match reason {
    :no_name => "Give the tournament a name."
    :too_soon => "The first day has to be tomorrow or later."
    :too_far_ahead => "The first day can't be more than {most_days_ahead} days ahead."
    :round_count => "A tournament has 1 to 4 rounds."
    :has_a_round(day) => "{weekday_and_date(day)} has a round already."
    :printed(day) => "The sheet for {weekday_and_date(day)} is printed. Release that day first."
    :under_way => "Its first round has been played."
    :not_later_than(day) => "The new first day has to be later than {weekday_and_date(day)}."
    :has_a_flag(day, index) => "Green {index + 1} has a flag that was placed by hand for {weekday_and_date(day)}. Have a spot suggested there first."
    :gone => "Another tab has renamed, put off or removed this tournament."
  }
}

// What a dialog says when another tab has changed `what` behind it.
pub fn overtaken(what: Str) -> Text {
  "Another tab has changed {what}. Save again to go ahead anyway."
}

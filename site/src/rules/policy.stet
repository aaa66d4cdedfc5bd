// The club's own figures for what makes a fair hole.
import json { Json }
import time

// Days are counted from 1970, as `Date.day_number` counts them.
pub type Day = Int where 0 <= it <= 1_000_000

pub const days_planned = 7

pub fn is_in_week(day: Day, today: Day) -> Bool { today <= day < today + days_planned }

pub const longest_rest = 28

pub type Margin = Int where 1 <= it <= 10
pub type SlopeLimit = Int where 5 <= it <= 80
pub type GentleRadius = Int where 1 <= it <= 3
pub type RestRadius = Int where 1 <= it <= 8
pub type RestDays = Int where 1 <= it <= longest_rest
pub type WearLimit = Int where 10 <= it <= 1000
pub type Rounds = Int where 0 <= it <= 500

// Distances here are whole paces.
pub data Policy {
  // A hole is at least this far from every part of the edge.
  edge_margin: Margin = 4,
  // The ground within `gentle_radius` of it is no steeper than this, in tenths of a percent.
  max_slope: SlopeLimit = 30,
  gentle_radius: GentleRadius = 1,
  // The turf within `rest_radius` of an old cup is rested for this many days.
  rest_days: RestDays = 10,
  rest_radius: RestRadius = 3,
  // Turf is also rested while it shows the wear of this many rounds.
  wear_limit: WearLimit = 100,
  // The rounds that are usually played on each day of the week, from Monday.
  rounds: [Rounds; 7] = [70, 110, 120, 110, 140, 190, 170],
}

pub Policy is Json

pub fn Policy.rounds_on(self, day: Day) -> Rounds {
  // Day 0 was a Thursday.
  @rounds[(day + 3) % 7]
}

pub fn date_of(day: Day) -> time.Date { time.Date.from_day_number(day) }

pub fn day_of(date: time.Date) -> Day? { Day.of(date.day_number()) }

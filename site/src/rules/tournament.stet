// A tournament is played over a few days in a row. Its pins are kept with each green's other holes.
import ./policy { Day }

pub const most_days_ahead = 120

pub type RoundCount = Int where 1 <= it <= 4

// Its last round has to be on a Day too.
pub data Tournament { name: Text, first_day: Day, rounds: RoundCount }
  where first_day + rounds <= 1_000_001

// Why a tournament can't be planned or changed.
pub type Refusal =
  | no_name
  | too_soon
  | too_far_ahead
  | round_count
  | has_a_round(Day)
  | printed(Day)
  | under_way
  | not_later_than(Day)
  | has_a_flag(day: Day, index: Size)
  | gone

pub fn Tournament.last_day(self) -> Day { @first_day + @rounds - 1 }

pub fn Tournament.has_round_on(self, day: Int) -> Bool { @first_day <= day < @first_day + @rounds }

// The first is round 1.
pub fn Tournament.round_on(self, day: Day) -> Int { day - @first_day + 1 }

pub fn Tournament.days(self) -> List<Day> {
  claim every day: Day { result.has(day) == @has_round_on(day) }

  List.filled_by(@rounds, i => Day(@first_day + i))
}

pub fn is_round(tournaments: [Tournament], day: Int) -> Bool {
  tournaments.any(it => it.has_round_on(day))
}

pub fn tournament_on(tournaments: [Tournament], day: Int) -> Tournament? {
  claim (result is not none) == is_round(tournaments, day)

  tournaments.first_where(it => it.has_round_on(day))
}

// What one of the tournaments in `before` has become, now that it may have been put off or renamed.
// Another may have its name, or have been put off to its old day.
pub fn Tournament.found_again(self, before: [Tournament], now: [Tournament]) -> Tournament? {
  if now.has(self) { return copy self }
  changed = now.filter(it => not before.has(it))
  if changed.first_where(it => it.name == @name) is some(put_off) { return put_off }
  changed.first_where(
    it => it.first_day == @first_day and before.all(other => other.name != it.name)
  )
}

// The days of the rounds that haven't been played, in order.
pub fn rounds_from(tournaments: [Tournament], today: Day) -> List<Day> {
  claim every day: Day {
    result.has(day) == (day >= today and is_round(tournaments, day))
  }

  tournaments.flat_map(it => it.days()).filter(day => day >= today).sorted()
}

// Whether the planner could have written these, and has room for their pins. A date that has gone
// back can leave more rounds to come than can be planned at once.
pub fn are_believable(tournaments: [Tournament], today: Day) -> Bool {
  days = tournaments.flat_map(it => it.days())
  Set.of(days).size == days.size and days.count(day => day >= today) <= 300
}

// A course, with its holes for the coming week and its pins for each round.
import json { Json }
import ./fairness { is_marked }
import ./geometry { pace }
import ./green { Green, Hole, Origin }
import ./old_saves { CourseV1 }
import ./paces { Paces, Place }
import ./policy { Day, Policy, days_planned, is_in_week }
import ./preference { Preference }
import ./proposals
import ./rota { with_week_planned }
import ./rota_standards {
  has_its_pins, has_one_hole_on, invents_nothing, is_settled, keeps_fair_suggestions,
  keeps_the_record,
}
import ./second_look { spoils_nothing_needlessly }
import ./standards { breaks_a_rule }
import ./tournament { Tournament, is_round, rounds_from }
import ./zone { Tally }

pub const max_greens = 36

pub type Greens = List<Green> where 1 <= it.size <= max_greens

// What each printed day's sheet gives for each green, in playing order. It's kept apart from the
// holes, which can be moved or given up. A green that was added later isn't on the sheet.
pub type Printouts = Map<Day, List<Paces?>>

// All that's entered and saved. It can be changed freely, and promises nothing until it's made into
// a Plan. A new `seed` gives different suggestions. Tournaments that are over are kept, since the
// date may be wrong.
pub data Course {
  name: Text,
  greens: Greens,
  policy: Policy = Policy {},
  seed: u16 = 0,
  tournaments: List<Tournament> = [],
  printouts: Printouts = Map(),
}

// A backup is saved too, so it has to say which version it is.
pub Course is Json {
  is_saved = true
  version = 2

  fn upgrade(take saved: CourseV1) -> Course { saved.upgraded() }
}

pub fn Course.printed_paces(self, day: Day, index: Size) -> Paces? {
  try (try @printouts.get(day)).get(index)
}

// Takes away the suggestions for these days, so that the next plan makes new ones.
pub fn Course.clear_suggestions(edit self, first: Day, last: Day) {
  claim identical(self, Course { ..old self, greens: @greens, seed: @seed })
  claim @greens.size == old @greens.size
  claim every i, green in @greens {
    identical(green, Green { ..old @greens[i], holes: green.holes })
  }

  // No other day's hole goes, no pin, and none that was placed by hand or printed.
  claim every i, green in @greens {
    every hole: Hole {
      green.holes.has(hole)
        == (old @greens[i].holes.has(hole)
          and (hole.day < first or hole.day > last or hole.origin is :by_hand | :printed | :pin))
    }
  }

  @seed = @seed +% 1
  for edit green in @greens {
    green.holes.retain(hole => hole.is_fixed() or not (first <= hole.day <= last))
  }
}

// The page shows and prints only Plans, and `Plan.of` is the only way to get one. promises.stet
// spells out what this claim means.
pub type Plan { pub readonly course: Course, pub readonly today: Day }
  claim every green in @course.greens { is_settled(green, @course.policy, @today) }
  claim every green in @course.greens { has_its_pins(green, @course.tournaments, @today) }

pub fn Plan.of(course: Course, today: Day) -> Plan {
  claim result.today == today
  claim identical(result.course, Course { ..course, greens: result.course.greens })
  claim result.course.greens.size == course.greens.size
  claim every i, green in result.course.greens {
    identical(green, Green { ..course.greens[i], holes: green.holes })
  }

  claim every i, green in result.course.greens {
    keeps_the_record(course.greens[i], green, course.tournaments, today)
  }

  claim every i, green in result.course.greens { invents_nothing(course.greens[i], green, today) }
  claim every i, green in result.course.greens {
    keeps_fair_suggestions(course.greens[i], green, course.policy, today)
  }

  claim every i, green in result.course.greens {
    spoils_nothing_needlessly(course.greens[i], green, course.policy, today)
  }

  var greens = proposals.with_missing_pins(course, today)
  for i in 0..greens.size {
    preferences =
      week_from(today).map(day => Preference(greens, i, course.policy, day, course.seed))
    greens[i] = with_week_planned(
      course.greens[i],
      course.tournaments,
      course.policy,
      today,
      day => greens[i].hole_on(day)?.place.spot else panic("no pin was proposed"),
      (green, day, place) => preferences[day - today].cost(green, place),
    )
  }

  Plan { course: Course { ..course, greens }, today }
}

fn week_from(today: Day) -> List<Day> { List.filled_by(days_planned, i => Day(today + i)) }

pub fn Plan.days(self) -> List<Day> {
  claim result.size == 7 and every i, day in result { day == @today + i }

  week_from(@today)
}

pub fn Plan.last_day(self) -> Day { @today + days_planned - 1 }

// The plan has the days of the week, and the rounds that are beyond it.
pub fn Plan.has_day(self, day: Day) -> Bool {
  is_in_week(day, @today) or (day >= @today and is_round(@course.tournaments, day))
}

pub fn Plan.days_and_rounds(self) -> List<Day> {
  claim every day: Day { result.has(day) == @has_day(day) }

  @days() + rounds_from(@course.tournaments, @today).filter(day => day > @last_day())
}

// What a hole becomes when it's moved by hand.
pub fn Plan.origin_by_hand(self, day: Day) -> Origin {
  if is_round(@course.tournaments, day) { :pin } else { :by_hand }
}

// Every green's hole for a day of the plan, in playing order.
pub fn Plan.holes_on(self, day: Day) -> List<Hole> {
  require @has_day(day)
  claim never panics
  claim result.size == @course.greens.size
  claim every i, hole in result { hole.day == day and @course.greens[i].holes.has(hole) }
  claim every i, green in @course.greens {
    every hole in green.holes {
      if hole.day == day { result[i] == hole }
    }
  }

  prove every green in @course.greens { has_one_hole_on(green, day) }
  @course.greens.map(green => green.hole_on(day) else panic("this day isn't in the plan"))
}

// The positions of the greens whose holes for this day have a problem.
pub fn Plan.unfair_greens(self, day: Day) -> List<Size> {
  require @has_day(day)
  claim every i in result { i < @course.greens.size }
  claim every i, green in @course.greens {
    every hole in green.holes {
      if hole.day == day { result.has(i) == breaks_a_rule(green, @course.policy, hole) }
    }
  }

  var found = List<Size>()
  holes = @holes_on(day)
  for i, hole in holes {
    invariant every earlier in found { earlier < i }
    invariant every earlier in 0..i {
      found.has(earlier) == breaks_a_rule(@course.greens[earlier], @course.policy, holes[earlier])
    }

    if is_marked(@course.greens[i], @course.policy, hole) { found.push(i) }
  }

  found
}

// The day of each hole in `course` that this plan gives other paces, or moves by a pace or more.
pub fn Plan.days_displaced_from(self, course: Course) -> List<Day> {
  require course.greens.size == @course.greens.size

  // No figure on any day's sheet changes without being reported.
  claim every i, green in course.greens {
    every hole in green.holes {
      if hole.day >= @today and @course.greens[i].hole_on(hole.day) is some(now) {
        now.place.paces == hole.place.paces or result.has(hole.day)
      }
    }
  }

  var days = List<Day>()
  for i, green in course.greens {
    displaced =
      green.holes.filter(hole => hole.day >= @today and is_displaced(hole, @course.greens[i]))
    days += displaced.map(hole => hole.day)
  }

  days
}

fn is_displaced(hole: Hole, green: Green) -> Bool {
  now = green.hole_on(hole.day)?.place else return false
  now.paces != hole.place.paces or now.spot.distance_squared(hole.place.spot) >= pace * pace
}

// Whether a day's sheet has been printed, and not released.
pub fn Plan.is_printed(self, day: Day) -> Bool { @course.printouts.has(day) }

// The positions of the greens whose paces for this day aren't on its printed sheet.
pub fn Plan.greens_not_as_printed(self, day: Day) -> List<Size> {
  require @has_day(day)
  claim every i in result { i < @course.greens.size }
  claim every i, green in @course.greens {
    every hole in green.holes {
      if hole.day == day {
        result.has(i) == (@course.printed_paces(day, i) != hole.place.paces)
      }
    }
  }

  var found = List<Size>()
  holes = @holes_on(day)
  for i, hole in holes {
    invariant every earlier in found { earlier < i }

    if @course.printed_paces(day, i) != hole.place.paces { found.push(i) }
  }

  found
}

// The printed days whose paces aren't as they were in an earlier plan. It's enough that either has
// the day as printed, since a release can move holes, and an undo can bring back an older sheet.
pub fn Plan.days_to_print_again(self, before: Plan) -> List<Day> {
  claim every i, green in before.course.greens {
    every hole in green.holes {
      if before.is_printed(hole.day) and before.has_day(hole.day) and @has_day(hole.day) {
        result.has(hole.day)
          or @course.greens.get(i)?.hole_on(hole.day)?.place.paces == hole.place.paces
      }
    }
  }

  days = @days_and_rounds().filter(day => {
    before.has_day(day)
      and (@is_printed(day) or before.is_printed(day))
      and @paces_on(day) != before.paces_on(day)
  })

  prove every i, green in before.course.greens {
    every hole in green.holes {
      if before.is_printed(hole.day) and before.has_day(hole.day) and @has_day(hole.day) {
        days.has(hole.day) or @paces_on(hole.day).get(i) == hole.place.paces
      }
    }
  } by {
    prove @days_and_rounds().has(hole.day)
  }

  days
}

// The printed days that have a hole which was fair in an earlier course, and isn't now.
pub fn Plan.days_spoiled_since(self, before: Course) -> List<Day> {
  claim every day in result { @is_printed(day) }
  claim every i, green in @course.greens {
    every hole in green.holes {
      if @has_day(hole.day)
          and @is_printed(hole.day)
          and breaks_a_rule(green, @course.policy, hole)
          and had_fair_hole(before, i, hole.day) {
        result.has(hole.day)
      }
    }
  }

  @days_and_rounds().filter(day => @is_printed(day) and @is_spoiled_since(before, day))
}

fn Plan.is_spoiled_since(self, before: Course, day: Day) -> Bool {
  require @has_day(day)
  claim every i, green in @course.greens {
    every hole in green.holes {
      if hole.day == day
          and breaks_a_rule(green, @course.policy, hole)
          and had_fair_hole(before, i, day) {
        result
      }
    }
  }

  @unfair_greens(day).any(i => before.has_fair_hole(i, day))
}

spec fn had_fair_hole(course: Course, index: Size, day: Day) -> Bool {
  course.greens.get(index) is some(green)
    and green.hole_on(day) is some(hole)
    and not breaks_a_rule(green, course.policy, hole)
}

fn Course.has_fair_hole(self, index: Size, day: Day) -> Bool {
  claim result == had_fair_hole(self, index, day)

  green = @greens.get(index) else return false
  green.hole_on(day) is some(hole) and not is_marked(green, @policy, hole)
}

fn Plan.paces_on(self, day: Day) -> List<Paces> { @holes_on(day).map(hole => hole.place.paces) }

pub fn Plan.tally(self, day: Day) -> Tally {
  Tally { zones: @holes_on(day).map(hole => hole.place.zone) }
}

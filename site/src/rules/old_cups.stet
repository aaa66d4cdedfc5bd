// Which of a green's holes outside the week are remembered, even if the device's date is wrong.
import ./green { Green, Hole }
import ./policy { Day, days_planned, is_in_week, longest_rest }

// That's the longest rest, the week that was planned, and three weeks for a wrong date to be
// noticed.
const cups_remembered = longest_rest + days_planned + 21

// A date that jumps ahead can pass this many pins, and they mustn't push the resting cups out.
const most_pins_ahead = 124

// Apart from pins, there are only holes beyond the week if the device's date has gone back. They're
// left as they are until their days come round again. Old cups are counted as well as dated, since
// a date that has jumped ahead would make them all look old.
pub fn is_remembered(hole: Hole, green: Green, today: Day) -> Bool {
  if is_in_week(hole.day, today) { return false }
  if hole.day >= today - longest_rest { return true }
  green.holes.count(other => hole.day < other.day < today and other.origin != :pin)
      < cups_remembered
    and green.holes.count(other => hole.day < other.day < today) < cups_remembered + most_pins_ahead
}

// When the page says what a new plan has done to the holes, and in what words.
//
//   The plan was made           Holes moved   Printed paces changed   Printed hole spoiled
//   after a change              yes           yes                     yes
//   by Undo or Redo             -             yes                     yes
//   on opening a save           yes           -                       yes
//   for a new day               -             -                       yes
//   from another tab's save     -             if it's a new day too   if it's a new day too
import locale
import widgets/toasts
import ./rules/plan { Course, Plan }
import ./rules/policy { Day }
import ./rules/tournament { Tournament }
import ./wording

// `draft` is what was asked for. The holes that it moved itself aren't news.
pub fn after_change(before: Plan, draft: Course, now: Plan) {
  after_restoring(before, now)
  report_moved(draft, now)
}

// This is for a course that comes back whole, from Undo, Redo or another tab.
pub fn after_restoring(before: Plan, now: Plan) {
  changed = now.days_to_print_again(before)
  if not changed.is_empty() {
    warn("The paces for {names_of(changed, now)} have changed, so print again.")
  }

  report_spoiled(now.days_spoiled_since(before.course).filter(day => not changed.has(day)), now)
}

// An older version of the page may have saved holes that this one finds unfair.
pub fn after_opening(saved: Course, now: Plan) {
  report_moved(saved, now)
  report_spoiled(now.days_spoiled_since(saved), now)
}

pub fn after_midnight(before: Plan, now: Plan) {
  report_spoiled(now.days_spoiled_since(before.course), now)
}

// This comes after the notices for the change itself.
pub fn after_putting_off(tournament: Tournament, first_day: Day, today: Day) {
  news = "{tournament.name} now starts on {wording.weekday_and_date(first_day)}."
  tell(news, is_today_changed: tournament.first_day == today)
}

fn report_moved(course: Course, now: Plan) {
  days = now.days_displaced_from(course)
  if days.is_empty() { return }
  tell("{days.size.with_noun("hole")} changed position.", is_today_changed: days.has(now.today))
}

fn report_spoiled(days: [Day], now: Plan) {
  if days.is_empty() { return }
  warn("A printed hole for {names_of(days, now)} is no longer fair, so print again.")
}

fn names_of(days: [Day], now: Plan) -> Text {
  locale.list(days.map(day => wording.day_in(now, day)))
}

fn tell(news: Str, is_today_changed: Bool) {
  toasts.show(if is_today_changed { "{news} Today's sheet has changed." } else { news })
}

fn warn(warning: Str) { toasts.show(warning, kind: :warning) }

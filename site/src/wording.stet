// How the page writes its figures.
import locale
import ./rules/paces { Paces }
import ./rules/policy { Day, date_of }

// As on a pin sheet: "18 · 6L" is 18 paces on, and 6 from the left.
pub fn short_paces(paces: Paces) -> Text { "{paces.on} · {paces.across}{paces.edge.letter}" }

pub fn long_paces(paces: Paces) -> Text {
  "{paces.on} on, {paces.across} from the {paces.edge.name}"
}

pub fn weekday(day: Day) -> Text { locale.date(date_of(day), :weekday) }

pub fn short_weekday(day: Day) -> Text { locale.date(date_of(day), :short_weekday) }

pub fn month_and_day(day: Day) -> Text { locale.date(date_of(day), :month_and_day) }

pub fn full_date(day: Day) -> Text { locale.date(date_of(day), :full) }

// Writes a number of tenths with its decimal place.
pub fn tenths(count: Int) -> Text { (F64(count) / 10.0).to_fixed(1) }

pub fn slope(tenths_of_percent: Int) -> Text { "{tenths(tenths_of_percent)}%" }

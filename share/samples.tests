// Short ways for a test to write a month, a landmark or a gap.
import time
import ./gaps { Count, Gap }
import ./landmarks { Landmark, LandmarkName, Season }
import ./months { Month, MonthOfYear, Span }

// Reads a month that's written as "1978-08".
pub fn month_at(text: Str) -> Month {
  parsed = time.YearMonth.parse(text) else panic("not a month")
  parsed.year * 12 + parsed.month - 1
}

pub fn span(first: Str, last: Str) -> Span { Span { first: month_at(first), last: month_at(last) } }

pub fn event(name: LandmarkName, first: Str, last: Str) -> Landmark {
  Landmark { id: name, name, cue: "", timing: :event(span(first, last)) }
}

pub fn season(name: LandmarkName, first: MonthOfYear, last: MonthOfYear) -> Landmark {
  Landmark { id: name, name, cue: "", timing: :season(Season { first, last }) }
}

pub fn years(lowest: Count, highest: Count? = none) -> Gap { Gap { lowest, highest, unit: :years } }

// Months, and runs of them. A month is a number, so that months can be compared and counted.
import time

pub type Year = Int where 1900 <= it <= 9999, "Enter a year of four digits, from 1900 on."

// January is 0.
pub type MonthOfYear = Int where 0 <= it <= 11, "Choose a month."

// Counted from January of the year 0.
pub type Month = Int where 1900 * 12 <= it < 10_000 * 12

pub const earliest: Month = 1900 * 12
pub const latest: Month = 10_000 * 12 - 1

pub fn month_in(year: Year, month: MonthOfYear) -> Month {
  claim year_of(result) == year and of_year(result) == month

  year * 12 + month
}

pub fn year_of(month: Month) -> Year {
  claim result * 12 <= month < (result + 1) * 12

  month / 12
}

pub fn of_year(month: Month) -> MonthOfYear {
  claim year_of(month) * 12 + result == month

  month % 12
}

// The latest month that has begun anywhere. The server doesn't know the district's time zone, and
// none is more than 14 hours ahead of UTC.
pub fn current(now: Moment) -> Month {
  today = time.date(now + 14h)
  month_in(Year.of(today.year) else panic("the clock is before 1900"), today.month - 1)
}

pub fn name(month: MonthOfYear) -> Text { time.month_names[month] }
pub fn short_name(month: MonthOfYear) -> Text { time.month_names[month].first_bytes(3) }
pub fn label(month: Month) -> Text { "{short_name(of_year(month))} {year_of(month)}" }

// A run of months, with both ends included.
pub data Span { first: Month, last: Month } where first <= last

pub fn Span.has(self, month: Month) -> Bool {
  claim result == not (month < @first or month > @last)

  @first <= month <= @last
}

pub fn Span.overlaps(self, other: Span) -> Bool {
  claim result == any month: Month { @has(month) and other.has(month) }

  @first <= other.last and other.first <= @last
}

pub fn Span.size(self) -> Int { @last - @first + 1 }

pub fn Span.label(self) -> Text {
  if @first == @last { return label(@first) }
  is_in_one_year = year_of(@first) == year_of(@last)
  start = if is_in_one_year { short_name(of_year(@first)) } else { label(@first) }
  "{start} – {label(@last)}"
}

pub fn Span.months(self) -> List<Month> {
  claim result.size == @last - @first + 1 and every i, month in result { month == @first + i }

  var all = List<Month>()
  for month in @first..=@last { all.push(month) }
  all
}

// Joins months that follow one another, so that a long list of them can be shown in a few words.
pub fn runs(months: [Month]) -> List<Span> {
  claim every month: Month {
    months.has(month) == any run in result { run.has(month) }
  }

  var joined = List<Span>()
  for month in months {
    if joined.last() is some(run) and run.last + 1 == month {
      joined[joined.size - 1] = Span { first: run.first, last: month }
    } else {
      joined.push(Span { first: month, last: month })
    }
  }

  joined
}

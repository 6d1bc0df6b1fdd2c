// What a registrar enters to open a case.
import ./months { Month, Span, Year }

pub type PersonName = Text
  where not it.is_blank() and it.char_count() <= 100, "Enter a name of up to 100 characters."

pub type ShortText = Text where it.char_count() <= 100, "Keep this to 100 characters."

// The `informant` is whoever answers the questions, such as a parent.
pub data CaseDetails {
  name: PersonName,
  birthplace: ShortText,
  informant: ShortText,
  earliest_year: Year,
  latest_year: Year,
}

// The months of those years that had begun by `opened_in`, or none if there aren't any.
pub fn CaseDetails.range(self, opened_in: Month) -> Span? {
  claim every month: Month {
    (result is some(range) and range.has(month))
      == (@earliest_year <= months.year_of(month) <= @latest_year and month <= opened_in)
  }

  first = months.month_in(@earliest_year, 0)
  last = min(months.month_in(@latest_year, 11), opened_in)
  if first <= last { Span { first, last } } else { none }
}

pub table Status | label: Str {
  interviewing   | "In interview"
  sent_back      | "Sent back"
  waiting        | "Awaiting approval"
  approved       | "Approved"
}

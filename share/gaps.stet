// How long before or after an event a birth was, as in "she was two at the flood".

pub type Count = Int where 0 <= it <= 99, "Enter a whole number from 0 to 99."

pub table Unit | in_months: Int | singular: Str {
  years        | 12             | "year"
  months       | 1              | "month"
}

// In completed years or months, as an age is. A gap of one number has no `highest`.
pub data Gap { lowest: Count, highest: Count? = none, unit: Unit = :years }
  where lowest <= (highest else lowest), "The highest number can't be below the lowest."

pub fn Gap.most(self) -> Count { @highest else @lowest }

// The fewest months, and the most, from the event's month to the month of birth. Someone who's two
// may turn three later in the event's month, so the far end is a whole unit further.
pub fn Gap.nearest(self) -> Int { @lowest * @unit.in_months }
pub fn Gap.farthest(self) -> Int { (@most() + 1) * @unit.in_months }

pub fn Gap.has(self, months_away: Int) -> Bool {
  spec high = @highest else @lowest
  claim result == match @unit {
    :years => 12 * @lowest <= months_away <= 12 * (high + 1)
    :months => @lowest <= months_away <= high + 1
  }

  @nearest() <= months_away <= @farthest()
}

pub fn Gap.label(self) -> Text {
  if @most() == @lowest { return @lowest.with_noun(@unit.singular, @unit.name) }
  "{@lowest} to {@most()} {@unit.name}"
}

// What follows an answer's words, as in "Before the great flood, by 2 years".
pub fn suffix(gap: Gap?) -> Text {
  if gap is some(given) { ", by {given.label()}" } else { "" }
}

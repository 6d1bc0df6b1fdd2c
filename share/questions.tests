import ./estimate { best_months }
import ./samples { event, month_at, season, span }

fn chosen(landmarks: [Landmark], clues: [Clue] = []) -> Text? {
  next(landmarks, clues, best_months(span("1970-01", "1979-12"), clues))?.id
}

test "the event nearest the middle is asked first, wherever it is in the calendar" {
  var calendar: List<Landmark> = [
    event("fire", "1971-02", "1971-02"),
    event("flood", "1975-06", "1975-06"),
    event("road", "1977-01", "1977-01"),
  ]
  calendar.swap(1, each(0..3))
  expect chosen(calendar) == "flood"
}

test "a season is asked first only if it splits the months more evenly" {
  flood = event("flood", "1975-06", "1975-06")              // "Before" leaves 66 of the 120.
  expect chosen([flood, season("rains", 4, 9)]) == "rains"  // 60
  expect chosen([season("rains", 4, 8), flood]) == "flood"  // 70
}

test "it's the remaining months that are halved, and not the range" {
  flood = event("flood", "1975-06", "1975-06")
  calendar = [flood, event("fair", "1975-09", "1975-09"), event("road", "1977-10", "1977-10")]
  expect chosen(calendar, [Clue { landmark: flood, reply: :after }]) == "road"
  expect chosen(calendar, [Clue { landmark: flood, reply: :dont_know }]) == "fair"
}

test "nothing is suggested that can't narrow the estimate" {
  withdrawn = Landmark { ..event("flood", "1975-06", "1975-06"), is_withdrawn: true }
  expect chosen([]) is none
  expect chosen([withdrawn, event("war", "1965-01", "1965-09"), event("dam", "9999-12", "9999-12")])
    is none
}

test "with an event a year and four seasons, ten questions place any birth within a season" {
  var calendar: List<Landmark> = [
    season("a", 11, 1), season("b", 2, 4), season("c", 5, 7), season("d", 8, 10),
  ]
  for year in 1970..=1979 {
    calendar.push(event("fair of {year}", "{year}-06", "{year}-06"))
  }

  range = span("1970-01", "1979-12")
  born: Month = month_at("1970-01") + each(0..120)
  var clues = List<Clue>()
  while next(calendar, clues, best_months(range, clues)) is some(landmark) {
    truthful = replies_to(landmark.timing).filter(reply => allows(landmark.timing, reply, born))
    clues.push(Clue { landmark, reply: truthful[0] })
  }

  best = best_months(range, clues)
  expect best.has(born) and clues.size <= 10

  // A season has three months. The year between two fairs has a June at each end, and both stay.
  if best.size > 3 {
    expect best == [best[0], best[0] + 1, best[0] + 2, best[0] + 12]
  }
}

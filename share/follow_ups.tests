import ./estimate { Reply }
import ./landmarks { LandmarkName }
import ./samples { event, month_at, season, years }

fn said(reply: Reply, name: LandmarkName, first: Str, last: Str) -> Clue {
  Clue { landmark: event(name, first, last), reply }
}

fn chosen(clues: [Clue]) -> Text? {
  next(clues, [month_at("1979-12"), month_at("1981-12")])?.landmark.id
}

test "the nearest answer is the one whose own edge is nearest to any month of the estimate" {
  drought = said(:after, "drought", "1975-01", "1979-09")  // 3 months from the first December
  expect chosen([said(:before, "war", "1982-04", "1982-04"), drought]) == "drought"
  expect chosen([drought, said(:before, "war", "1982-02", "1988-01")]) == "war"
}

test "a tie goes to the one that was answered first" {
  (flood, war) =
    (said(:after, "flood", "1979-09", "1979-09"), said(:before, "war", "1982-03", "1982-03"))
  expect chosen([flood, war]) == "flood" and chosen([war, flood]) == "war"
}

test "only a counted before or after is followed up, and only once" {
  flood = said(:after, "flood", "1979-09", "1979-09")
  closed = each(
    Clue { ..flood, reply: :during },
    Clue { ..flood, reply: :dont_know },
    Clue { ..flood, gap: years(1) },
    Clue { ..flood, is_gap_unknown: true },
    Clue { landmark: season("rains", 5, 8), reply: :during },
    withdrawn(flood),
  )

  expect chosen([]) is none and chosen([closed]) is none
  expect chosen([closed, said(:before, "war", "1990-01", "1990-01")]) == "war"
}

fn withdrawn(take clue: Clue) -> Clue {
  clue.landmark.is_withdrawn = true
  clue
}

test "two gaps are enough, so long as both count" {
  flood = Clue { ..said(:after, "flood", "1979-09", "1979-09"), gap: years(1) }
  fire = Clue { ..said(:after, "fire", "1977-02", "1977-02"), gap: years(3) }
  war = said(:before, "war", "1990-01", "1990-01")
  expect chosen([flood, fire, war]) is none and chosen([flood, withdrawn(fire), war]) == "war"
}

import ./estimate { Reply }
import ./samples { event, month_at, season }

const flood = event("flood", "1978-08", "1978-09")  // 15 months from the first December

fn chosen(landmarks: [Landmark], clues: [Clue] = [], last: Str = "1981-12") -> Text? {
  next(landmarks, clues, [month_at("1979-12"), month_at(last)])?.id
}

test "the nearest event is measured from its nearer end, to any month of the estimate" {
  expect chosen([flood, event("drought", "1970-01", "1978-10")]) == "drought"
  expect chosen([flood, event("war", "1983-02", "1990-01")]) == "war"
  expect chosen([event("war", "1983-04", "1983-04"), flood]) == "flood"
  expect chosen([flood, event("war", "1970-01", "1990-01")]) == "war"
}

test "a tie goes to the earlier event, wherever it is in the calendar" {
  other = each(event("war", "1983-03", "1983-03"), event("fire", "1978-09", "1978-09"))
  expect chosen([other, flood]) == "flood" and chosen([flood, other]) == "flood"
}

test "there's none unless the estimate's ends are twelve months apart" {
  expect chosen([flood], last: "1980-12") == "flood" and chosen([flood], last: "1980-11") is none
}

test "a season is never chosen, nor an event that's withdrawn or has been asked" {
  expect chosen([]) is none
  expect chosen([season("rains", 5, 8), Landmark { ..flood, is_withdrawn: true }]) is none
  expect chosen([flood], [Clue { landmark: flood, reply: each(:during, :dont_know) }]) is none
}

test "only a before or an after that counts ends the suggestions" {
  (reply, is_withdrawn) = (each(Reply.before, :during, :after, :dont_know), each(false, true))
  war = Landmark { ..event("war", "1990-01", "1990-01"), is_withdrawn }
  expect (chosen([flood, war], [Clue { landmark: war, reply }]) is none)
    == (reply is :before | :after and not is_withdrawn)
}

import ./samples { span }

test "a span is written as briefly as it can be" {
  expect span("1978-08", "1978-08").label() == "Aug 1978"
  expect span("1978-01", "1978-12").label() == "Jan – Dec 1978"
  expect span("1978-12", "1979-01").label() == "Dec 1978 – Jan 1979"
}

test "a month has begun once it has begun anywhere" {
  midnight_in_kiribati = time.parse("2026-12-31T10:00:00Z") else panic("not a time")
  expect label(current(midnight_in_kiribati - 1s)) == "Dec 2026"
  expect label(current(midnight_in_kiribati)) == "Jan 2027"
}

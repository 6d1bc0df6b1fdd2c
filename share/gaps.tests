import ./samples { years }

test "a gap is put into words" {
  expect [years(0), years(1), years(2, highest: 2), years(0, highest: 1), years(1, highest: 2)].map(
    gap => gap.label()
  ) == ["0 years", "1 year", "2 years", "0 to 1 years", "1 to 2 years"]
  expect Gap { lowest: 1, unit: :months }.label() == "1 month"
  expect Gap { lowest: 3, highest: 99, unit: :months }.label() == "3 to 99 months"
}

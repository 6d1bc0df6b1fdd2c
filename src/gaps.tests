// Recording how long before or after an event the birth was.
import server/scenarios
import ../share/estimate { Reply }
import ../share/gaps { Gap }
import ../share/samples { event, years }
import ./helpers/calendars { great_flood, play_with_example_case }
import ./helpers/requests { answer, change_first, changes_to, correct_to, estimate_of, look, named }

with scenarios

test "a gap is given with an answer, changed and removed, and the history has each value" {
  play_with_example_case((_, ann, id) => {
    answer(ann, id, great_flood, :before, gap: years(2))
    expect estimate_of(ann, id) == ["Aug 1976 – Aug 1977"]
    change_first(ann, id, :before, years(1, highest: 2))
    expect estimate_of(ann, id) == ["Aug 1976 – Aug 1978"]
    change_first(ann, id, :before, Gap { lowest: 3, unit: :months })
    expect estimate_of(ann, id) == ["Apr – May 1979"]
    change_first(ann, id, :after, none)
    expect estimate_of(ann, id) == ["Sep 1979 – Dec 1984"]
    change_first(ann, id, :after, years(0))
    expect estimate_of(ann, id) == ["Sep 1979 – Sep 1980"]
    expect changes_to(ann, id)
      == [
        "“Before, by 2 years” to “Before, by 1 to 2 years”",
        "“Before, by 1 to 2 years” to “Before, by 3 months”",
        "“Before, by 3 months” to “After”",
        "“After” to “After, by 0 years”",
      ].map(values => "Changed the answer about the great flood from {values}")
  })
}

test "a gap that fits no month of the range is accepted and marked, and narrows nothing" {
  play_with_example_case((_, ann, id) => {
    answer(ann, id, great_flood, :before, gap: years(99))
    shown = look(ann, id).basis
    expect shown.best_months.size == 120 and shown.clues[0].verdict(shown.best_months).disagrees()
  })
}

test "a gap follows a correction to its event's dates" {
  play_with_example_case((boss, ann, id) => {
    answer(ann, id, great_flood, :after, gap: years(1))
    correct_to(boss, event(great_flood, "1979-08", "1980-02"))
    expect estimate_of(ann, id) == ["Feb 1981 – Feb 1982"]
  })
}

test "a gap on any reply but before or after is refused, and nothing is saved" {
  play_with_example_case((_, ann, id) => {
    answer(ann, id, great_flood, :before, gap: years(2))
    (saved, why) = (look(ann, id), "Only “Before” or “After” can have a gap.")
    for (name, reply) in [
      ("the bazaar fire", Reply.during),
      ("the bazaar fire", :dont_know),
      ("the monsoon", :during),
      ("the monsoon", :not_during),
    ] {
      expect answer(ann, id, name, reply, gap: years(2)) fails e and e.message == why
    }

    expect answer(ann, id, "the monsoon", :before, gap: years(2)) fails e and e.kind is :invalid
    expect change_first(ann, id, :during, years(2)) fails e and e.message == why
    expect look(ann, id) == saved
  })
}

test "a gap that runs backward, or isn't a whole number from 0 to 99, is refused" {
  (gap, status) = each(
    (`{"lowest": 3, "highest": 2}`, 400),
    (`{"lowest": 100}`, 400),
    (`{"lowest": 2, "highest": 100}`, 400),
    (`{"lowest": -1}`, 400),
    (`{"lowest": 1.5}`, 400),
    (`{"highest": 2}`, 400),
    (`{"lowest": 2, "unit": "weeks"}`, 400),
    (`{"lowest": 0, "highest": 99}`, 200),
  )

  play_with_example_case((_, ann, id) => {
    asked = "\{\"landmark_id\": \"{named(ann, great_flood).id}\", \"name\": \"{great_flood}\"}"
    response = "\{\"reply\": \"before\", \"gap\": {gap}}"
    body = "\{\"id\": \"{id}\", \"asked\": {asked}, \"response\": {response}}"
    expect ann.post("/_calls/interview/record", body).status() == status
    expect look(ann, id).basis.clues.is_empty() == (status == 400)
  })
}

import tasks
import server/scenarios
import ../share/samples { event, years }
import ./calendar
import ./helpers/accounts { registrar }
import ./helpers/calendars { play_with_example_case }
import ./helpers/requests {
  add_event, add_landmark, answer_about_event, brother, certificate, changes_to, correcting, dated,
  estimate_of, look, next_question, open_case, withdraw, withdrawing,
}
import ./interview { Asked, Response }

with scenarios

test "a family event is asked about, corrected, withdrawn and restored, all in the history" {
  play_with_example_case((_, ann, id) => {
    add_event(ann, id, dated(brother, "1980-03"))
    expect next_question(ann, id)?.name == brother
    answer_about_event(ann, id, :after, gap: years(2))
    expect estimate_of(ann, id) == ["Mar 1982 – Mar 1983"]
    for _ in 0..2 { _ = ann.send(correcting(ann, id, dated(brother, "1981-03"))) }
    expect estimate_of(ann, id) == ["Mar 1983 – Mar 1984"]
    for _ in 0..2 { _ = ann.send(withdrawing(ann, id)) }
    expect estimate_of(ann, id) == ["Jan 1975 – Dec 1984"]
    _ = ann.send(withdrawing(ann, id, is_withdrawn: false))
    _ = ann.send(correcting(ann, id, dated("Ravi's birth", "1981-03", source: "His card")))
    expect estimate_of(ann, id) == ["Mar 1983 – Mar 1984"]
    expect look(ann, id).basis.clues[0].asked_as == brother

    (it, source) = ("the family event “{brother}”", "with the source “{certificate}”")
    expect changes_to(ann, id) == [
      "Added {it}, Mar 1980, {source}",
      "Corrected {it}: the dates from Mar 1980 to Mar 1981",
      "Withdrew {it}, Mar 1981, {source}",
      "Restored {it}, Mar 1981, {source}",
      "Corrected {it}: the name from “{brother}” to “Ravi's birth”; the source from “{certificate}” to “His card”",
    ]
  })
}

test "the calendar and another case have no trace of a family event" {
  play_with_example_case((_, ann, id) => {
    second = open_case(ann)
    (was, listed) = (look(ann, second), ann.send(Server.calendar.list()))
    add_event(ann, id, dated(brother, "1980-03"))
    answer_about_event(ann, id, :after)
    saved = look(ann, id).basis.family_events[0]
    asked = Asked { landmark_id: saved.id, name: brother }
    expect ann.send(Server.interview.record(second, asked, Response { reply: :after })) fails e
      and e.kind is :not_found
    untouched = Edit.of(saved.details(), saved.details())
    expect ann.send(Server.family.set_withdrawn(second, Seen.of(saved), true, untouched)) fails e
      and e.kind is :not_found

    // The two cases match, so the second quotes the first's estimate. Nothing else in it changes.
    var expected = copy was
    expected.matches.listed[0].estimate = "Mar 1980 – Dec 1984"
    expect look(ann, second) == expected and ann.send(Server.calendar.list()) == listed
    add_event(ann, second, dated(brother, "1976-01"))
    expect estimate_of(ann, id) == ["Mar 1980 – Dec 1984"]
  })
}

test "a family event follows the calendar's rules, and only its registrar changes it" {
  play_with_example_case((boss, ann, id) => {
    add_event(ann, id, dated("the wedding", "1974-02"))
    add_event(ann, id, dated(brother, "1980-03"))
    saved = look(ann, id)
    var backward = dated("the move", "1980-03")
    backward.dates.end = dated("the move", "1980-02").dates.start
    for (details, why) in [
      (dated("the move", "2027-04"), "An event can't be in the future."),
      (backward, "An event can't end before it begins."),
      (dated("The Great  Flood", "1980-03"), "The calendar already has “The Great  Flood”."),
      (dated("the Monsoon", "1980-03"), "The calendar already has “the Monsoon”."),
      (
        dated("Her brother's\u{a0}birth", "1980-03"),
        "This case already has “Her brother's\u{a0}birth”.",
      ),
    ] {
      expect add_event(ann, id, details) fails e and e.message == why
      expect ann.send(correcting(ann, id, details)) fails e and e.message == why
    }

    for (other, kind) in [
      (copy boss, calls.CallErrorKind.forbidden),
      (registrar("bo"), calls.CallErrorKind.not_found),
    ] {
      expect add_event(other, id, dated("the move", "1980-03")) fails e and e.kind == kind
      expect other.send(correcting(ann, id, dated("the move", "1980-03"))) fails e
        and e.kind == kind
      expect other.send(withdrawing(ann, id)) fails e and e.kind == kind
    }

    expect look(ann, id) == saved
  })
}

test "a source is required, and has up to 200 characters" {
  (source, status) = each(("", 400), (" ", 400), ("ক".repeat(200), 200), ("x".repeat(201), 400))
  play_with_example_case((_, ann, id) => {
    dates = `{"start": {"of_year": 2, "year": 1980}}`
    details = "\{\"name\": \"the move\", \"dates\": {dates}, \"source\": \"{source}\"}"
    expect ann.post("/_calls/family/add", "\{\"id\": \"{id}\", \"details\": {details}}").status()
      == status
    expect look(ann, id).basis.family_events.is_empty() == (status == 400)
  })
}

test "the calendar may take a family event's name, which then can't be taken afresh" {
  play_with_example_case((boss, ann, id) => {
    add_event(ann, id, dated("the wedding", "1974-02"))
    add_landmark(boss, event("the wedding", "1981-07", "1981-07"))
    _ = ann.send(correcting(ann, id, dated("The wedding", "1975-02")))
    _ = ann.send(withdrawing(ann, id))
    restoring = withdrawing(ann, id, is_withdrawn: false)
    expect ann.send(restoring) fails e and e.message == "The calendar already has “The wedding”."

    // A name that's withdrawn isn't in use, in the calendar or in the case.
    withdraw(boss, "the wedding")
    add_event(ann, id, dated("the wedding", "1976-02"))
    expect ann.send(restoring) fails e and e.message == "This case already has “The wedding”."
  })
}

test "of three family events that race for one name, just one is saved" {
  play_with_example_case((_, ann, id) => {
    racing =
      ["1980-01", "1980-02", "1980-03"].map(month => Server.family.add(id, dated(brother, month)))
    simulate(only: [], () => {
      statuses = tasks.map_index(racing.size, i => ann.post_call(racing[i]).status())
      expect statuses.sorted() == [200, 400, 400] and look(ann, id).basis.family_events.size == 1
    })
  })
}

// Family events, as a registrar keeps them and a supervisor reviews them.
import test_tabs { css }
import server/scenarios
import ../share/samples { event, years }
import ./helpers/calendars { great_flood, play_with_example_case }
import ./helpers/requests {
  add_event, add_landmark, answer, answer_about_event, brother, certificate, change_first,
  correct_to, correcting, dated, look, open_case, send_and_approve, submit, withdraw, withdrawing,
}
import ./helpers/screens { has_a_gap, question, shown_estimate, warnings }

with scenarios, test_tabs

test "a family event becomes the first question, and its answer follows its corrections" {
  play_with_example_case((_, ann, id) => {
    tab = ann.open_tab("/cases/{id}")
    tab.click("Add a family event")
    tab.type("Name", "The Great  Flood")
    tab.type("Month", "March")
    tab.type("Year", "1980")
    tab.type("Source", " ")
    tab.click("Add")
    expect tab.has_text(css("dialog"), "Say where the date comes from")
    tab.type("Source", certificate)
    tab.click("Add")
    expect tab.has_text(css("dialog"), "The calendar already has")
    tab.type("Name", brother)
    tab.click("Add")
    expect question(tab) == "Was the birth before, during or after her brother's birth?"
    expect tab.is_visible("Mar 1980. Family event · Source: {certificate}")

    tab.click(has_a_gap)
    tab.type("How many", "2")
    tab.click("After")
    expect shown_estimate(tab) == ["Mar 1982 – Mar 1983"]
    expect tab.texts(css(".clue strong, .clue small")) == [
      "After her brother's birth, by 2 years",
      "Mar 1980",
      "Family event · Source: {certificate}",
    ]

    tab.click("Edit {brother}")
    tab.type("Year", "1981")
    tab.click("Save")
    expect shown_estimate(tab) == ["Mar 1983 – Mar 1984"]
    expect tab.has_text(css(".history"), "the dates from Mar 1980 to Mar 1981")
    for (verb, estimate) in [
      ("Withdraw", "Jan 1975 – Dec 1984"),
      ("Restore", "Mar 1983 – Mar 1984"),
    ] {
      tab.click("Edit {brother}")
      tab.click(verb)
      expect shown_estimate(tab) == [estimate]
      expect tab.is_visible("Withdrawn, so not counted") == (verb == "Withdraw")
    }

    for address in ["/calendar", "/cases/{open_case(ann)}"] {
      tab.visit(address)
      expect not tab.has_text(css("main"), brother) and not tab.has_text(css("main"), "Her brother")
    }
  })
}

test "a family event is found by a search, and is followed up" {
  play_with_example_case((_, ann, id) => {
    add_event(ann, id, dated("the wedding", "1982-04"))
    answer(ann, id, "the ferry disaster", :during)
    tab = ann.open_tab("/cases/{id}")
    tab.type("Ask about something else", "wedd")
    tab.click("the wedding (Apr 1982, family event)")
    tab.click("After")
    expect question(tab) == "How long after the wedding ended was the birth?"
    tab.type("How many", "1")
    tab.type("Counted in", "completed months")
    tab.click("Save the gap")
    expect tab.is_visible("After the wedding, by 1 month") and tab.is_visible("May 1982")
    tab.click("Send for approval")
    expect look(ann, id).status is :waiting
  })
}

test "a gap and a family event are locked once sent, reviewed, and fixed by the approval" {
  play_with_example_case((boss, ann, id) => {
    answer(ann, id, great_flood, :before, gap: years(2))
    add_event(ann, id, dated(brother, "1980-03"))
    submit(ann, id)
    expect change_first(ann, id, :before, years(3)) fails e and e.kind is :forbidden
    expect add_event(ann, id, dated("the move", "1981-03")) fails e and e.kind is :forbidden
    expect ann.send(correcting(ann, id, dated(brother, "1981-03"))) fails e and e.kind is :forbidden
    expect ann.send(withdrawing(ann, id)) fails e and e.kind is :forbidden

    listed = ["Mar 1980 · Source: {certificate}"]
    office = boss.open_tab("/cases/{id}")
    expect office.texts(css(".review .family-events small")) == listed
    office.click("Approve")
    correct_to(boss, event(great_flood, "1980-08", "1980-09"))
    office.click("Approve for good")
    expect office.has_text(css("body"), "has changed since") and look(ann, id).status is :waiting
    office.click("Approve")
    office.click("Approve for good")
    correct_to(boss, event(great_flood, "1979-08", "1979-09"))

    desk = ann.open_tab("/cases/{id}")
    expect desk.is_visible("Approved estimate") and shown_estimate(desk) == ["Aug 1977 – Aug 1978"]
    expect desk.is_visible("Before the great flood, by 2 years")
    expect desk.texts(css(".family-events small")) == listed
    expect not desk.is_visible("Edit {brother}") and not desk.is_visible("Add a family event")
    expect ann.send(withdrawing(ann, id)) fails e and e.kind is :forbidden
  })
}

test "if the calendar takes a family event's name, both count, and the review warns of it" {
  play_with_example_case((boss, ann, id) => {
    add_event(ann, id, dated("the wedding", "1980-03"))
    answer_about_event(ann, id, :after)
    add_landmark(boss, event("The Wedding", "1981-07", "1981-07"))
    answer(ann, id, "The Wedding", :before)
    expect shown_estimate(ann.open_tab("/cases/{id}")) == ["Mar 1980 – Jul 1981"]
    warning = "“the wedding” is both a family event and in the calendar, so one memory could have two votes."
    expect warnings(boss, ann, id).has(warning)
    if each(true, false) {
      withdraw(boss, "The Wedding")
    } else {
      _ = ann.send(withdrawing(ann, id))
    }

    expect not warnings(boss, ann, id).has(warning)
  })
}

test "an approved case that rests on a family event opens, and isn't said to be corrected" {
  play_with_example_case((boss, ann, id) => {
    add_event(ann, id, dated(brother, "1980-03"))
    answer_about_event(ann, id, :during)
    send_and_approve(boss, ann, id)
    tab = ann.open_tab("/cases/{id}")
    expect tab.is_visible("March 1980") and tab.is_visible("Family event · Source: {certificate}")
    expect not tab.has_text(css(".seal"), "has since changed")
  })
}

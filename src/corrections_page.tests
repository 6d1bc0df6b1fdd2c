// What's typed in a correction's dialog is saved by its other buttons too, or else nothing is.
import test_tabs { BrowserTab, css }
import server/scenarios { TestClient, wait }
import ../share/landmarks { Landmark }
import ../share/samples { event, years }
import ./calendar
import ./cases
import ./helpers/calendars { great_flood, play_with_example_case }
import ./helpers/requests {
  add_event, add_landmark, answer, certificate, changes_to, correct_to, correcting, dated,
  estimate_of, look, named, withdraw, withdrawing,
}
import ./people

with scenarios, test_tabs

fn type_years(tab: BrowserTab, year: Str) {
  for field in ["Year", "Year it ended"] { tab.type(field, year) }
}

test "Restore and Withdraw save what's typed about an event, and a refusal changes nothing" {
  play_with_example_case((boss, ann, id) => {
    answer(ann, id, great_flood, :before, gap: years(2))
    withdraw(boss, great_flood)
    tab = boss.open_tab("/calendar")
    tab.click("Edit {great_flood}")
    type_years(tab, "1980")
    tab.click("Restore")
    expect estimate_of(ann, id) == ["Aug 1977 – Aug 1978"]

    tab.click("Edit {great_flood}")
    tab.type("Reminder (optional)", "The bridge fell.")
    tab.click("Withdraw")
    saved = named(ann, great_flood)
    expect saved.is_withdrawn and saved.cue == "The bridge fell."
    expect saved.timing.label() == "Aug – Sep 1980"
    expect estimate_of(ann, id) == ["Jan 1975 – Dec 1984"]

    tab.click("Edit {great_flood}")
    tab.type("Name", "the bazaar fire")
    type_years(tab, "1981")
    tab.click("Restore")
    expect tab.has_text(css("dialog"), "The calendar already has “the bazaar fire”.")
    expect tab.value("Name") == "the bazaar fire" and tab.value("Year it ended") == "1981"
    expect named(ann, great_flood) == saved
  })
}

test "a family event whose name the calendar has taken is renamed and restored in one press" {
  play_with_example_case((boss, ann, id) => {
    add_event(ann, id, dated("the wedding", "1980-03"))
    _ = ann.send(withdrawing(ann, id))
    add_landmark(boss, event("the wedding", "1981-07", "1981-07"))
    tab = ann.open_tab("/cases/{id}")
    tab.click("Edit the wedding")
    tab.type("Name", "her aunt's wedding")
    tab.type("Year", "1981")
    tab.type("Source", "A card")
    tab.click("Restore")
    expect tab.texts(css(".family-events li")) == ["her aunt's wedding Mar 1981 · Source: A card"]
    expect changes_to(ann, id)[2..] == [
      "Corrected the family event “the wedding”: the name from “the wedding” to “her aunt's wedding”; the dates from Mar 1980 to Mar 1981; the source from “{certificate}” to “A card”",
      "Restored the family event “her aunt's wedding”, Mar 1981, with the source “A card”",
    ]
  })
}

test "if a family event can't be restored, its correction isn't saved either" {
  play_with_example_case((boss, ann, id) => {
    add_event(ann, id, dated("the wedding", "1980-03"))
    _ = ann.send(withdrawing(ann, id))
    add_landmark(boss, event("the wedding", "1981-07", "1981-07"))
    (was, tab) = (look(ann, id), ann.open_tab("/cases/{id}"))
    tab.click("Edit the wedding")
    tab.type("Source", "A card")
    tab.click("Restore")
    expect tab.has_text(css("dialog"), "The calendar already has “the wedding”.")
    expect tab.value("Source") == "A card" and look(ann, id) == was
  })
}

test "Withdraw is refused a name that's in use, as Save is" {
  play_with_example_case((boss, ann, _) => {
    tab = boss.open_tab("/calendar")
    tab.click("Edit {great_flood}")
    tab.type("Name", "the bazaar fire")
    tab.click("Withdraw")
    expect tab.has_text(css("dialog"), "The calendar already has “the bazaar fire”.")
    expect not named(ann, great_flood).is_withdrawn
  })
}

test "a correction and its Restore are saved once, whatever a double click or the network does" {
  play_with_example_case((_, ann, id) => {
    add_event(ann, id, dated("the wedding", "1980-03"))
    _ = ann.send(withdrawing(ann, id))
    tab = ann.open_tab("/cases/{id}")
    tab.click("Edit the wedding")
    tab.type("Year", "1981")
    tab.set_network(each(:ok, :lost_request(1), :lost_reply(1), :late_request(5s), :repeat(5s)))
    tab.double_click("Restore")
    wait(45s)
    expect tab.count(css("dialog")) == 0 and changes_to(ann, id).size == 4
    expect tab.texts(css(".family-events li")) == ["the wedding Mar 1981 · Source: {certificate}"]
  })
}

test "Enter saves a correction, and withdraws nothing" {
  play_with_example_case((boss, ann, _) => {
    tab = boss.open_tab("/calendar")
    tab.click("Edit {great_flood}")
    type_years(tab, "1980")
    tab.press_in("Year", "enter")
    expect named(ann, great_flood).timing.label() == "Aug – Sep 1980"
    expect not named(ann, great_flood).is_withdrawn
  })
}

// ## Any button of any correction's dialog

type Subject = event | season | family_event | answer | details | person

// Opens the dialog, and gives its tab and the label of a field that takes any text.
fn open_dialog(subject: Subject, boss: TestClient, ann: TestClient, id: Str) -> (BrowserTab, Text) {
  (owner, address, buttons, field): (TestClient, Text, List<Text>, Text) = match subject {
    :event => (boss, "/calendar", ["Edit {great_flood}"], "Reminder (optional)")
    :season => (boss, "/calendar", ["Edit the monsoon"], "Reminder (optional)")
    :family_event => (ann, "/cases/{id}", ["Edit the wedding"], "Source")
    :answer => (ann, "/cases/{id}", ["Change the answer about {great_flood}"], "What they said")
    :details => (ann, "/cases/{id}", ["More", "Edit details and years"], "Person's name")
    :person => (boss, "/people", ["Manage ann@example.com", "Correct their name"], "Their name")
  }

  tab = owner.open_tab(address)
  for button in buttons { tab.click(button) }
  (tab, field)
}

// Gives each dialog something to correct, which is either in use or withdrawn.
fn play_with_subjects(scene: fn(TestClient, TestClient, Text)) {
  play_with_example_case((boss, ann, id) => {
    answer(ann, id, great_flood, :after)
    add_event(ann, id, dated("the wedding", "1980-03"))
    if each(false, true) {
      for name in [great_flood, "the monsoon"] { withdraw(boss, name) }
      _ = ann.send(withdrawing(ann, id))
    }

    scene(boss, ann, id)
  })
}

// These are read from the dialog, so a button that's added later is tried too.
fn buttons_that_act(tab: BrowserTab) -> List<Text> {
  tab.texts(css("dialog button")).filter(label => label is not "" | "Cancel")
}

fn all_that_is_saved(boss: TestClient, id: Str) -> Text {
  [
    boss.post_call(Server.calendar.list()),
    boss.post_call(Server.cases.get(id)),
    boss.post_call(Server.people.list()),
  ]
    .map(reply => reply.body.utf8_lossy())
    .join(" ")
}

test "every button but Cancel saves what's typed, or says that it hasn't" {
  set_time_limit(2m)
  play_with_subjects((boss, ann, id) => {
    (tab, field) = open_dialog(each(Subject.all), boss, ann, id)
    tab.type(field, "A correction")
    tab.click(each(buttons_that_act(tab)))
    expect tab.count(css("dialog")) == 0
    expect all_that_is_saved(boss, id).contains("A correction")
      != tab.has_text(css("body"), "wasn't saved")
  })
}

test "what Save refuses, every other button of an event's dialog refuses, and nothing changes" {
  set_time_limit(2m)
  (field, typed, why) = each(
    ("Name", " ", "Enter a name of up to 80 characters."),
    ("Year", "19", "Enter a year of four digits"),
    ("Year", "2030", "An event can't"),
  )

  play_with_subjects((boss, ann, id) => {
    was = all_that_is_saved(boss, id)
    (tab, _) = open_dialog(each(:event, :family_event), boss, ann, id)
    tab.type(field, typed)
    tab.click(each(buttons_that_act(tab)))
    expect tab.has_text(css("dialog"), why) and tab.value(field) == typed
    expect all_that_is_saved(boss, id) == was
  })
}

test "Withdraw and Restore are stopped once by someone else's correction, and then keep it" {
  set_time_limit(2m)
  play_with_subjects((boss, ann, id) => {
    (subject, typed) = (each(Subject.event, :family_event), each(some("A correction"), none))
    (tab, field) = open_dialog(subject, boss, ann, id)
    if typed is some(text) { tab.type(field, text) }
    if subject is :event {
      saved = named(boss, great_flood)
      correct_to(boss, Landmark {
        ..saved,
        timing: event(great_flood, "1981-08", "1981-09").timing,
      })
    } else {
      _ = ann.send(correcting(ann, id, dated("the wedding", "1981-03")))
    }

    wait(each(0s, 15s))
    (was, button) = (all_that_is_saved(boss, id), copy buttons_that_act(tab)[0])
    tab.click(button)
    expect all_that_is_saved(boss, id) == was and tab.has_text(css("body"), "has changed since")
    wait(15s)
    tab.click(button)
    landmark = if subject is :event {
      named(ann, great_flood)
    } else {
      look(ann, id).basis.family_events[0].landmark()
    }

    expect landmark.is_withdrawn == (button == "Withdraw")
    expect landmark.timing.label().ends_with("1981") and (typed is none or landmark.cue == typed)
  })
}

// Follow-ups, as a registrar asks them and a supervisor is warned of them.
import test_tabs { css }
import server/scenarios { wait }
import ../share/samples { event, years }
import ./helpers/calendars {
  about_the_ferry, about_the_great_flood, great_flood, narrow_to_three_decembers,
  play_with_example_case, three_decembers,
}
import ./helpers/requests { add_landmark, answer, change_first, changes_to, reword, withdraw }
import ./helpers/screens { nothing_else, question, shown_estimate, warnings }

with scenarios, test_tabs

test "two follow-ups find the year, and the review warns until both are answered" {
  play_with_example_case((boss, ann, id) => {
    narrow_to_three_decembers(ann, id)
    tab = ann.open_tab("/cases/{id}")
    expect shown_estimate(tab) == three_decembers and question(tab) == about_the_great_flood
    tab.click("Save the gap")
    expect changes_to(ann, id).is_empty()
    tab.type("How many", "1")
    tab.click("Save the gap")
    expect tab.texts(css(".estimate h2")) == ["December 1980"]
    expect question(tab) == about_the_ferry and tab.value("How many") == ""
    expect warnings(boss, ann, id) == [
      "A follow-up is still to be asked: {about_the_ferry}",
      "Just one answer has a gap, so no other gap checks it.",
    ]

    tab.type("How many", "1")
    tab.click("Save the gap")
    expect tab.texts(css(".estimate h2")) == ["December 1980"] and question(tab) == nothing_else
    expect tab.count(css(".objection")) == 0 and warnings(boss, ann, id).is_empty()
  })
}

test "don't know is shown, and answers one follow-up whatever a double click or the network does" {
  play_with_example_case((_, ann, id) => {
    narrow_to_three_decembers(ann, id)
    tab = ann.open_tab("/cases/{id}")
    tab.set_network(each(:ok, :lost_reply(1), :repeat(5s)))
    tab.double_click("Don't know")
    wait(45s)
    expect question(tab) == about_the_ferry and tab.is_visible("How long after: don't know")
    tab.click("Don't know")
    tab.reload()
    expect question(tab) == nothing_else and tab.is_visible("How long before: don't know")
    expect tab.is_visible("Each fits 4 of 4 answers. The range began with 120 months.")
  })
}

test "a change to the calendar never swaps the follow-up that's being asked" {
  play_with_example_case((boss, ann, id) => {
    narrow_to_three_decembers(ann, id)
    tab = ann.open_tab("/cases/{id}")
    add_landmark(boss, event("the fair", "1981-01", "1981-01"))
    wait(15s)
    expect question(tab) == about_the_great_flood
    if each(true, false) {
      withdraw(boss, great_flood)
    } else {
      reword(boss, great_flood, to: "the landslide")
    }

    wait(15s)
    expect not tab.is_visible("Save the gap")
    tab.click("Go to the next question")
    expect question(tab).starts_with("Was the birth before, during or after")
  })
}

test "a gap that's being typed is dropped if the reply that it's for is changed elsewhere" {
  play_with_example_case((_, ann, id) => {
    narrow_to_three_decembers(ann, id)
    tab = ann.open_tab("/cases/{id}")
    tab.type("How many", "1")
    change_first(ann, id, :before, none)
    wait(15s)
    expect question(tab) == "Was the birth before, during or after the bazaar fire?"
    expect not tab.is_visible("How many")
  })
}

test "one gap in years can leave two years and nothing to ask, and the review warns of just that" {
  play_with_example_case((boss, ann, id) => {
    answer(ann, id, "the ferry disaster", :before, gap: years(0))
    answer(ann, id, "the mango season", :during)
    answer(ann, id, "the monsoon", :not_during)
    tab = ann.open_tab("/cases/{id}")
    expect shown_estimate(tab) == ["May 1981", "May 1982"] and question(tab) == nothing_else
    expect warnings(boss, ann, id) == ["Just one answer has a gap, so no other gap checks it."]
  })
}

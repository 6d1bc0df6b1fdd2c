// When the seasons have given the month, and only a gap from an event can give the year.
import test_tabs { BrowserTab, css }
import server/scenarios { TestClient }
import ./cases { born_between }
import ./example_calendar { play_with_example_case }
import ./family { add_event, dated }
import ./gaps_page { has_a_gap }
import ./interview { answer }
import ./interview_page { question, shown_estimate }

with scenarios, test_tabs

const nothing_else = "Nothing else in the calendar can narrow this down."
const tick = "Nothing else in the calendar can narrow it."
const ask_it = "Ask that question"

fn suggestion(name: Str) -> Text { "Asking how long before or after {name} could narrow it." }

fn open_with_ten_decembers(ann: TestClient) -> Text {
  id = ann.send(Server.cases.open(born_between(2016, 2025, "Rina Roy")))
  answer(ann, id, "the monsoon", :not_during)
  answer(ann, id, "the cold fogs", :during)
  answer(ann, id, "the rice harvest", :during)
  id
}

fn has_ten_decembers(tab: BrowserTab) -> Bool {
  shown_estimate(tab) == List.filled_by(10, i => "Dec {2016 + i}")
}

test "the nearest event is suggested for ten Decembers, and the review warns until it's asked" {
  play_with_example_case((boss, ann, _) => {
    id = open_with_ten_decembers(ann)
    tab = ann.open_tab("/cases/{id}")
    expect has_ten_decembers(tab) and question(tab) == suggestion("the school's move")
    tab.click("Send for approval")
    office = boss.open_tab("/cases/{id}")
    expect office.texts(css(".review .doubt")).has(suggestion("the school's move"))
    expect not office.is_visible(tick) and office.is_enabled("Approve")

    tab.click("Take back")
    add_event(ann, id, dated("the house fire", "2015-03"))
    expect scenarios.becomes_true(15s, () => question(tab) == suggestion("the house fire"))
    tab.click(ask_it)
    expect question(tab) == "Was the birth before, during or after the house fire?"
    tab.click(has_a_gap)
    tab.type("How many", "3")
    tab.click("After")
    expect tab.texts(css(".estimate h2")) == ["December 2018"] and question(tab) == nothing_else
    tab.click("Send for approval")
    expect tab.texts(css(".review li:not(.doubt)")).has(tick)
  })
}

test "don't know brings the next nearest event, and a before or an after ends the suggestions" {
  play_with_example_case((_, ann, _) => {
    tab = ann.open_tab("/cases/{open_with_ten_decembers(ann)}")
    tab.click(ask_it)
    tab.click("Don't know")
    expect has_ten_decembers(tab) and question(tab) == suggestion("the embankment breach")
    tab.click(ask_it)
    tab.click("After")
    expect question(tab) == "How long after the embankment breach ended was the birth?"
    tab.click("Don't know")
    expect has_ten_decembers(tab) and question(tab) == nothing_else
  })
}

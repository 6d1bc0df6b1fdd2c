// When the seasons have given the month, and only a gap from an event can give the year.
import test_tabs { BrowserTab, css }
import server/scenarios { TestClient, wait }
import ../share/estimate { Reply }
import ../share/landmarks { Landmark }
import ../share/months { Month, MonthOfYear }
import ../share/samples { event }
import ./calendar
import ./helpers/calendars { play_with_example_case, play_with_small_case }
import ./helpers/requests { add_landmark, answer, look, open_case, withdraw }
import ./helpers/screens { add_in_march, has_a_gap, nothing_else, question, shown_estimate }

with scenarios, test_tabs

const tick = "Nothing else in the calendar can narrow it."
const ask_it = "Ask that question"

fn suggestion(name: Str) -> Text { "Asking how long before or after {name} could narrow it." }

fn open_with_ten_decembers(ann: TestClient) -> Text {
  id = open_case(ann, "Rina Roy", from: 2016, to: 2025)
  answer(ann, id, "the monsoon", :not_during)
  answer(ann, id, "the cold fogs", :during)
  answer(ann, id, "the rice harvest", :during)
  id
}

fn has_ten_decembers(tab: BrowserTab) -> Bool {
  shown_estimate(tab) == List.filled_by(10, i => "Dec {2016 + i}")
}

test "the nearest event is suggested for ten Decembers, and the review warns until it's asked" {
  play_with_example_case((boss, ann, _) => {
    id = open_with_ten_decembers(ann)
    tab = ann.open_tab("/cases/{id}")
    expect has_ten_decembers(tab) and question(tab) == suggestion("the school's move")
    tab.click("Send for approval")
    office = boss.open_tab("/cases/{id}")
    expect office.texts(css(".review .doubt")).has(suggestion("the school's move"))
    expect not office.is_visible(tick) and office.is_enabled("Approve")

    tab.click("Take back")
    add_in_march(tab, "the house fire", "2015")
    expect question(tab) == suggestion("the house fire")
    tab.click(ask_it)
    expect question(tab) == "Was the birth before, during or after the house fire?"
    tab.click(has_a_gap)
    tab.type("How many", "3")
    tab.click("After")
    expect tab.texts(css(".estimate h2")) == ["December 2018"] and question(tab) == nothing_else
    tab.click("Send for approval")
    expect tab.texts(css(".review li:not(.doubt)")).has(tick)
  })
}

test "don't know brings the next nearest event, and a before or an after ends the suggestions" {
  play_with_example_case((_, ann, _) => {
    tab = ann.open_tab("/cases/{open_with_ten_decembers(ann)}")
    tab.click(ask_it)
    tab.click("Don't know")
    expect has_ten_decembers(tab) and question(tab) == suggestion("the embankment breach")
    tab.click(ask_it)
    tab.click("After")
    expect question(tab) == "How long after the embankment breach ended was the birth?"
    tab.click("Don't know")
    expect has_ten_decembers(tab) and question(tab) == nothing_else
  })
}

test "an event is suggested for a case with no answers, if the calendar has no other question" {
  play_with_small_case((boss, ann, _) => {
    withdraw(boss, "the harvest")
    tab = ann.open_tab("/cases/{open_case(ann, from: each(2016, 2024), to: 2025)}")
    expect question(tab) == suggestion("the election")
    tab.visit("/cases/{open_case(ann, from: 2025, to: 2025)}")
    expect question(tab) == "The calendar has nothing for these years."
  })
}

test "an event that lasted through the whole estimate is suggested, and then the next nearest" {
  play_with_example_case((boss, ann, _) => {
    add_landmark(boss, event("the long war", "2015-06", "2026-03"))
    tab = ann.open_tab("/cases/{open_with_ten_decembers(ann)}")
    expect question(tab) == suggestion("the long war")
    tab.click(ask_it)
    tab.click("During")
    expect has_ten_decembers(tab) and question(tab) == suggestion("the school's move")
  })
}

test "a suggestion follows the calendar until it's taken up, unlike a question" {
  play_with_example_case((boss, ann, _) => {
    tab = ann.open_tab("/cases/{open_with_ten_decembers(ann)}")
    add_landmark(boss, event("the fair", "2015-09", "2015-09"))
    wait(15s)
    expect question(tab) == suggestion("the fair")
    is_taken_up = each(true, false)
    if is_taken_up { tab.click(ask_it) }
    for (name, month) in [("the storm", "2018-06"), ("the eclipse", "2021-06")] {
      add_landmark(boss, event(name, month, month))
      wait(15s)
      asked = if is_taken_up { "the fair" } else { "the storm" }
      expect question(tab) == "Was the birth before, during or after {asked}?"
    }
  })
}

// ## Any birth

type BirthYear = Int where 1920 <= it <= 2021
type Margin = Int where 0 <= it <= 5

// Answers whatever is on the screen truthfully, with a gap only if it's asked for.
fn answer_truly(tab: BrowserTab, calendar: [Landmark], born: Month) {
  landmark = calendar.first_where(it => question(tab).contains(it.name)) else panic("not asked")
  if tab.is_visible(ask_it) {
    tab.click(ask_it)
  } else if tab.is_visible("Save the gap") and landmark.timing is :event(span) {
    tab.type("How many", "{max(span.first - born, born - span.last) / 12}")
    tab.click("Save the gap")
  } else {
    reply = [Reply.during, :not_during, :before, :after].first_where(
      it => estimate.allows(landmark.timing, it, born)
    )
    tab.click(reply?.label else panic("no reply is true"))
  }
}

test "with true answers, the app doesn't give up until it has the birth within a year" (
  year: BirthYear,
  month: MonthOfYear,
  years_before: Margin,
  years_after: Margin,
) {
  set_time_limit(2m)
  born = months.month_in(year, month)
  play_with_example_case((_, ann, _) => {
    id = open_case(ann, from: year - years_before, to: year + years_after)
    (tab, calendar) = (ann.open_tab("/cases/{id}"), ann.send(Server.calendar.list()))
    while question(tab) != nothing_else { answer_truly(tab, calendar, born) }

    // A gap in years fits the same month at both of its ends.
    best = look(ann, id).basis.best_months
    expect best.has(born) and best[best.size - 1] - best[0] <= 12
  })
}

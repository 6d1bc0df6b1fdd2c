// The interview, as a registrar sees it.
import test_tabs { BrowserTab, css }
import server/scenarios { TestClient, wait }
import ../share/questions
import ../share/samples { event, season }
import ./helpers/calendars { play_with_small_case, three_harvests }
import ./helpers/requests {
  add_landmark, answer, correct_to, look, next_question, open_case, withdraw,
}
import ./helpers/screens { nothing_else, question, shown_estimate }

with scenarios, test_tabs

const about_the_flood = "Was the birth before, during or after the flood?"

test "each answer narrows the estimate, until nothing more can" {
  play_with_small_case((_, ann, id) => {
    tab = ann.open_tab("/cases/{id}")
    expect tab.is_visible("120 months fit equally well") and question(tab) == about_the_flood
    expect tab.texts(css(".replies small"))
      == ["leaves 56 months", "leaves 2 months", "leaves 64 months", "changes nothing"]
    tab.click("After")
    expect shown_estimate(tab) == ["Sep 1979 – Dec 1984"]
    expect question(tab) == "Was the birth before, during or after the election?"
    tab.click("Before")
    expect question(tab) == "Was the birth during the harvest?" and tab.is_visible("Question 3")
    tab.click("During")
    expect shown_estimate(tab) == three_harvests and tab.is_visible("9 months fit equally well")
    expect tab.is_visible("Each fits 3 of 3 answers. The range began with 120 months.")
    expect question(tab) == "How long after the flood ended was the birth?"
    tab.click("Don't know")
    expect question(tab) == "How old was the child when the election began?"
    tab.click("Don't know")
    expect question(tab) == nothing_else
  })
}

test "don't know moves on to another question, and leaves the estimate alone" {
  play_with_small_case((_, ann, id) => {
    tab = ann.open_tab("/cases/{id}")
    tab.click("Don't know")
    expect shown_estimate(tab) == ["Jan 1975 – Dec 1984"]
    expect question(tab) == "Was the birth before, during or after the election?"
    tab.click("During")
    expect tab.texts(css(".estimate h2")) == ["May 1982"]
    expect tab.is_visible("It fits 1 of 1 answer. The range began with 120 months.")
  })
}

test "a registrar asks about something else, and is warned of an answer that would disagree" {
  play_with_small_case((_, ann, id) => {
    answer(ann, id, "the flood", :after)
    tab = ann.open_tab("/cases/{id}")
    tab.type("Ask about something else", "fire")
    tab.click("the fire (Feb 1977)")
    expect tab.texts(css(".replies small"))[..3]
      == ["would disagree", "would disagree", "leaves 64 months"]
    tab.type("What they said (optional)", "We ran with the baby.")
    tab.press_in("What they said (optional)", "enter")
    expect look(ann, id).basis.clues.size == 1
    tab.click("During")
    expect look(ann, id).basis.clues[1].remark == "We ran with the baby."
    expect tab.texts(css(".clue q")) == ["We ran with the baby."]
    expect shown_estimate(tab) == ["Feb 1977", "Sep 1979 – Dec 1984"]
    expect tab.is_visible("2 answers disagree. See the timeline.")
  })
}

test "one answer is saved, whatever a double click or the network does" {
  play_with_small_case((_, ann, id) => {
    tab = ann.open_tab("/cases/{id}")
    tab.set_network(each(:ok, :lost_request(1), :lost_reply(1), :repeat(5s)))
    tab.double_click("After")
    wait(45s)
    expect look(ann, id).basis.clues.size == 1 and tab.is_visible("Question 2")
  })
}

test "a change to the calendar never swaps the question that's being asked" {
  play_with_small_case((boss, ann, id) => {
    tab = ann.open_tab("/cases/{id}")
    add_landmark(boss, event("the eclipse", "1980-01", "1980-01"))
    wait(15s)
    expect question(tab) == about_the_flood
    withdraw(boss, "the flood")
    wait(15s)
    expect not tab.is_visible("After")
    tab.click("Go to the next question")
    expect question(tab) == "Was the birth before, during or after the eclipse?"
  })
}

test "a memory that's being taken down stays while the years are widened for it" {
  play_with_small_case((_, ann, _) => {
    id = open_case(ann, from: 1978, to: 1984)
    tab = ann.open_tab("/cases/{id}")
    tab.type("Ask about something else", "fire")
    tab.click("the fire (Feb 1977)")
    tab.type("What they said (optional)", "She could already walk.")
    tab.click("More")
    tab.click("Edit details and years")
    tab.type("Earliest year", "1975")
    tab.click("Save")
    tab.click("Before")
    expect tab.texts(css(".clue strong")) == ["Before the fire"]
    expect tab.texts(css(".clue q")) == ["She could already walk."]
  })
}

type Interruption = correcting | changing | removing | answering_elsewhere | new_event | new_dates

fn interrupt(
  interruption: Interruption,
  tab: BrowserTab,
  boss: TestClient,
  ann: TestClient,
  id: Str,
) {
  match interruption {
    :correcting => {
      tab.click("More")
      tab.click("Edit details and years")
      tab.type("Latest year", "1980")
      tab.click("Save")
    }
    :changing => {
      tab.click("Change the answer about the flood")
      tab.type("Answer", "Before")
      tab.click("Save")
    }
    :removing => {
      tab.click("Change the answer about the flood")
      tab.click("Remove")
    }
    :answering_elsewhere => answer(ann, id, "the rains", :not_during)
    :new_event => add_landmark(boss, event("the eclipse", "1982-04", "1982-04"))
    :new_dates => correct_to(boss, event("the flood", "1983-08", "1983-08"))
  }

  wait(15s)
}

test "whatever interrupts a question that's begun, its answer is saved with what was said" {
  set_time_limit(2m)
  (name, remark) = each(("the fire", ""), ("the fire", "We ran."), ("the election", "We queued."))
  play_with_small_case((boss, ann, id) => {
    add_landmark(boss, season("the rains", 5, 6))
    answer(ann, id, "the flood", :after)
    tab = ann.open_tab("/cases/{id}")

    // The election is the app's own suggestion. A memory is often typed before it's looked up.
    if not remark.is_empty() { tab.type("What they said (optional)", remark) }
    if name == "the fire" {
      tab.type("Ask about something else", "fire")
      tab.click("the fire (Feb 1977)")
      expect tab.is_focused(css(".question h2"))
    }

    interrupt(each(Interruption.all), tab, boss, ann, id)
    tab.click("After")
    saved = look(ann, id).basis.clues.last() else panic("no answer")
    expect saved.landmark.name == name and saved.remark == remark

    // Nothing is left over for the next question.
    expect question(tab) == questions.wording(next_question(ann, id) else panic("none left"))
    expect tab.value("What they said (optional)") == ""
    expect not tab.has_text(css("body"), "You had typed")
  })
}

test "a remark is quoted back if its question is answered in another tab, or withdrawn" {
  play_with_small_case((boss, ann, id) => {
    tab = ann.open_tab("/cases/{id}")
    tab.type("What they said (optional)", "We ran.")
    if each(true, false) {
      answer(ann, id, "the flood", :before)
    } else {
      withdraw(boss, "the flood")
    }

    wait(15s)
    expect tab.has_text(css("body"), "You had typed: “We ran.”")
  })
}

test "a remark that's on its way isn't left under a question that's picked meanwhile" {
  play_with_small_case((_, ann, id) => {
    tab = ann.open_tab("/cases/{id}")
    tab.type("What they said (optional)", "We ran.")
    tab.set_network(:late_request(5s))
    tab.click("After")
    tab.type("Ask about something else", "fire")
    tab.click("the fire (Feb 1977)")
    expect look(ann, id).basis.clues.is_empty()
    wait(30s)
    expect tab.texts(css(".clue q")) == ["We ran."]
    expect question(tab) == "Was the birth before, during or after the fire?"
    expect tab.value("What they said (optional)") == ""
  })
}

test "an answer is changed, and then removed so that it's asked again" {
  play_with_small_case((_, ann, id) => {
    tab = ann.open_tab("/cases/{id}")
    tab.click("After")
    tab.click("Change the answer about the flood")
    tab.type("Answer", "Before")
    tab.click("Save")
    expect shown_estimate(tab) == ["Jan 1975 – Aug 1979"]
    expect question(tab) == "Was the birth before, during or after the fire?"
    tab.click("Change the answer about the flood")
    tab.click("Remove")
    expect shown_estimate(tab) == ["Jan 1975 – Dec 1984"] and question(tab) == about_the_flood
  })
}

test "a range is widened without losing its answers, and the case is then deleted" {
  play_with_small_case((_, ann, id) => {
    tab = ann.open_tab("/cases/{id}")
    tab.click("Before")
    tab.click("More")
    tab.click("Edit details and years")
    tab.type("Earliest year", "1970")
    tab.click("Save")
    expect shown_estimate(tab) == ["Jan 1970 – Aug 1979"]
    tab.click("More")
    tab.click("Delete the case")
    tab.click("Delete")
    expect tab.is_visible("There are no cases yet. Open one to begin an interview.")
  })
}

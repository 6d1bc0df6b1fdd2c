// Any name that's allowed has to wrap, even one with no spaces.
import calls { Edit }
import test_tabs { BrowserTab, css }
import server/scenarios { TestClient }
import ../share/case_details { CaseDetails, PersonName }
import ../share/family_events { Source }
import ../share/landmarks { LandmarkName }
import ./account { UserName }
import ./cases
import ./helpers/accounts { id_of }
import ./helpers/calendars { play_with_small_case }
import ./helpers/requests {
  add_event, answer, born_between, dated, open_case, reword, send_back, submit,
}
import ./helpers/screens { has_a_gap }
import ./people
import ./review { Reason }

with scenarios, test_tabs

fn longest(letter: Str) -> PersonName { PersonName.of(letter.repeat(100)) else panic("not a name") }

test "a case's name of 100 letters fits a phone, on its page and in the list" {
  play_with_small_case((_, ann, _) => {
    id = open_case(ann, longest("m"))
    tab = ann.open_tab(each("/cases/{id}", "/"))
    tab.resize(375, 800)
    expect tab.has_text(css("main"), longest("m")) and not tab.overflows_horizontally(css("html"))
  })
}

fn reword_all(boss: TestClient, names: [Text], letter: Str) -> List<Text> {
  var renamed = List<Text>()
  for i, name in names {
    long_name = LandmarkName.of("{letter.repeat(79)}{i}") else panic("not a name")
    reword(boss, name, to: long_name)
    renamed.push(long_name)
  }

  renamed
}

// Names each part of the screen that's too narrow for what's in it.
fn overflows(tab: BrowserTab, screen: Str) -> List<Text> {
  var found = List<Text>()
  for width in [1280, 768, 375] {
    tab.resize(width, 800)
    for part in [
      "html", "dialog", ".card", ".alert", "td:not(:has(button))", "div:has(> table)",
      "[role=listbox]",
    ] {
      if tab.count(css(part)) > 0 and tab.overflows_horizontally(css(part)) {
        found.push("{screen}: {part} at {width}")
      }
    }
  }

  found
}

test "the longest name of every kind fits each screen and dialog that shows it" {
  set_time_limit(3m)
  play_with_small_case((boss, _, _) => {
    id = open_case(boss)
    (first, name) = (born_between(1975, 1984), longest("W"))
    long_details = CaseDetails { ..first, name, birthplace: name, informant: name }
    _ = boss.send(Server.cases.correct(id, Edit.of(first, long_details)))
    for person in boss.send(Server.people.list()) {
      _ = boss.send(Server.people.rename(person.id, Edit.of(person.name, name)))
    }

    landmarks = reword_all(boss, ["the fire", "the flood", "the election", "the harvest"], "M")
    answer(boss, id, landmarks[0], :before)
    answer(boss, id, landmarks[1], :after)
    fire = copy reword_all(boss, landmarks, "W")[0]
    submit(boss, id)
    send_back(boss, id, Reason.of(name) else panic("not a reason"))

    tab = boss.open_tab("/")
    var found = List<Text>()
    for address in ["/", "/calendar", "/people", "/account", "/cases/{id}"] {
      tab.visit(address)
      found += overflows(tab, address)
    }

    tab.type("Ask about something else", "W")
    found += overflows(tab, "the other questions")
    tab.press("escape")
    tab.click("Change the answer about {fire}")
    found += overflows(tab, "changing an answer")
    tab.click("Cancel")
    for choice in ["Hand to another registrar", "Edit details and years"] {
      tab.click("More")
      tab.click(choice)
      found += overflows(tab, choice)
      tab.click("Cancel")
    }

    for button in ["Send for approval", "Approve", "Approve for good"] {
      tab.click(button)
      found += overflows(tab, button)
    }

    expect found.join(", ") == ""
  })
}

test "the longest family event and gap fit the case, its dialogs, its follow-up and its review" {
  set_time_limit(3m)
  play_with_small_case((boss, ann, id) => {
    name = LandmarkName.of("W".repeat(80)) else panic("not a name")
    source = Source.of("W".repeat(200)) else panic("not a source")
    add_event(ann, id, dated(name, "1980-03", source: source))
    tab = ann.open_tab("/cases/{id}")
    tab.click(has_a_gap)
    var found = overflows(tab, "the question")
    tab.click(has_a_gap)
    tab.click("After")
    answer(ann, id, "the election", :during)
    reword(boss, "the fire", to: name)
    tab.reload()
    expect tab.is_visible("Save the gap")
    found += overflows(tab, "the follow-up")
    tab.type("How many", "10")
    tab.type("Up to (optional)", "99")
    tab.click("Save the gap")
    for button in ["Add a family event", "Edit {name}", "Change the answer about {name}"] {
      tab.click(button)
      found += overflows(tab, button)
      tab.click("Cancel")
    }

    tab.click("Send for approval")
    expect tab.has_text(css(".review"), source)
    found += overflows(tab, "the review")
    expect found.join(", ") == ""
  })
}

test "the longest event that's suggested for a gap fits the interview and the review" {
  play_with_small_case((boss, ann, _) => {
    name = LandmarkName.of("W".repeat(80)) else panic("not a name")
    reword(boss, "the election", to: name)
    id = open_case(ann, from: 2016, to: 2025)
    answer(ann, id, "the harvest", :during)
    tab = ann.open_tab("/cases/{id}")
    expect tab.has_text(css(".question"), name) and overflows(tab, "the suggestion") == []
    tab.click("Send for approval")
    expect tab.has_text(css(".review"), name) and overflows(tab, "the review") == []
  })
}

test "a match with the longest registrar and a scattered estimate fits the notice" {
  play_with_small_case((boss, ann, id) => {
    answer(ann, open_case(ann), "the harvest", :during)
    renaming = Edit<UserName>.of("ann", longest("W"))
    _ = boss.send(Server.people.rename(id_of(boss, "ann"), renaming))
    tab = ann.open_tab("/cases/{id}")
    estimate = "30 scattered months in Jan 1975 – Dec 1984"
    expect tab.has_text(css(".matches"), "{longest("W")} · {estimate}")
    expect overflows(tab, "the notice") == []
  })
}

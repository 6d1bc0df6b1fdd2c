// What a registrar and a supervisor are told of a second case for the same person.
import calls { Edit }
import test_tabs { BrowserTab, css }
import server/scenarios { TestClient, becomes_true }
import ../share/case_details { CaseDetails }
import ../share/samples { event, years }
import ./cases
import ./helpers/accounts { registrar }
import ./helpers/calendars { great_flood, play_with_example_case }
import ./helpers/requests {
  answer, as_seen, born_between, correct_to, open_case, send_and_approve, submit,
}
import ./helpers/screens { shown_estimate }

with scenarios, test_tabs

const heading = "Possibly the same person"

fn notice(tab: BrowserTab) -> List<Text> {
  lines = tab.texts(css(".matches li, .matches p"))
  expect tab.is_visible(heading) == not lines.is_empty()
  lines
}

fn notice_on(reader: TestClient, id: Str) -> List<Text> {
  tab = reader.open_tab("/cases/{id}")
  lines = notice(tab)
  tab.close()
  lines
}

fn match_warnings(tab: BrowserTab) -> List<Text> {
  expect tab.count(css(".review")) == 1
  tab.texts(css(".review .doubt")).filter(line => line.contains("same person"))
}

// The line for one of Ann's cases for 1975 to 1984 that has no answers.
fn unanswered(number: Int) -> Text {
  "Case {number} · In interview · Registrar: ann · Jan 1975 – Dec 1984"
}

test "two cases with one name and a year in common link to each other" {
  play_with_example_case((_, ann, id) => {
    expect notice_on(ann, id) == []
    details = CaseDetails { ..born_between(1984, 1990, "mina  DAS"), birthplace: "Sonapur" }
    tab = ann.open_tab("/cases/{ann.send(Server.cases.open(details))}")
    expect notice(tab) == [unanswered(1)]
    tab.click("Case 1")
    expect tab.address() == "/cases/{id}" and shown_estimate(tab) == ["Jan 1975 – Dec 1984"]
    expect notice(tab) == ["Case 2 · In interview · Registrar: ann · Jan 1984 – Dec 1990"]
  })
}

test "what was typed for one case doesn't follow the link to its match" {
  play_with_example_case((_, ann, _) => {
    tab = ann.open_tab("/cases/{open_case(ann)}")
    tab.type("What they said (optional)", "She was carried to the bank")
    tab.click("Case 1")
    expect notice(tab) == [unanswered(2)] and tab.value("What they said (optional)") == ""
  })
}

test "the notice follows a correction and a deletion, and adds nothing to the history" {
  play_with_example_case((_, ann, id) => {
    (second, third) = (open_case(ann, from: 1985, to: 1990), open_case(ann, "Mina Dass"))
    for each_id in [id, second, third] { expect notice_on(ann, each_id) == [] }

    respelling = Edit.of(born_between(1975, 1984, "Mina Dass"), born_between(1975, 1984))
    _ = ann.send(Server.cases.correct(third, respelling))
    tab = ann.open_tab("/cases/{id}")
    expect notice(tab) == [unanswered(3)] and notice_on(ann, third) == [unanswered(1)]
    expect notice_on(ann, second) == []

    ann.send(Server.cases.delete(as_seen(ann, third)))
    expect becomes_true(15s, () => notice(tab) == []) and notice_on(ann, id) == []
    expect tab.texts(css(".history p")) == ["Opened the case for Jan 1975 – Dec 1984"]
  })
}

test "an approved match has its fixed estimate, and the notice isn't printed" {
  play_with_example_case((boss, ann, id) => {
    answer(ann, id, great_flood, :before, gap: years(2))
    send_and_approve(boss, ann, id)
    correct_to(boss, event(great_flood, "1980-08", "1980-09"))
    tab = ann.open_tab("/cases/{open_case(ann, from: 1970, to: 1975)}")
    expect notice(tab) == ["Case 1 · Approved · Registrar: ann · Aug 1976 – Aug 1977"]
    expect tab.is_visible("72 months fit equally well")
    expect shown_estimate(tab) == ["Jan 1970 – Dec 1975"]

    tab.click("Case 1")
    expect notice(tab) == ["Case 2 · In interview · Registrar: ann · Jan 1970 – Dec 1975"]
    tab.set_printing(true)
    expect not tab.is_visible(heading) and not tab.is_visible("Case 2")
    expect tab.is_visible("Approved estimate")
  })
}

test "a supervisor is shown another registrar's match, and can still approve" {
  play_with_example_case((boss, ann, id) => {
    bo = registrar("bo")
    second = open_case(bo, from: 1978, to: 1982)
    answer(ann, id, great_flood, :after)
    submit(ann, id)
    desk = ann.open_tab("/cases/{id}")
    expect notice(desk) == [] and match_warnings(desk) == [] and notice_on(bo, second) == []

    office = boss.open_tab("/cases/{id}")
    expect notice(office) == ["Case 2 · In interview · Registrar: bo · Jan 1978 – Dec 1982"]
    expect match_warnings(office) == ["1 other case may be for the same person."]
    office.click("Approve")
    office.click("Approve for good")
    expect office.is_visible("Approved estimate")
    expect shown_estimate(office) == ["Sep 1979 – Dec 1984"]
  })
}

test "five matches are listed, with the approved first, and the rest are counted" {
  play_with_example_case((boss, ann, _) => {
    ids = List.filled_by(5, _ => open_case(ann))
    expect notice_on(ann, ids[4]) == [5, 4, 3, 2, 1].map(unanswered)

    seventh = open_case(ann)
    answer(ann, ids[0], great_flood, :after)
    send_and_approve(boss, ann, ids[0])
    expect notice_on(ann, seventh) == [
      "Case 2 · Approved · Registrar: ann · Sep 1979 – Dec 1984",
      unanswered(6),
      unanswered(5),
      unanswered(4),
      unanswered(3),
      "and 1 more",
    ]

    answer(ann, seventh, great_flood, :after)
    submit(ann, seventh)
    for reader in [copy ann, copy boss] {
      tab = reader.open_tab("/cases/{seventh}")
      expect match_warnings(tab) == ["6 other cases may be for the same person."]
    }
  })
}

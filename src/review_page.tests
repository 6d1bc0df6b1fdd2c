// A case's way to approval, as the registrar and the supervisor each see it.
import test_tabs { css }
import server/scenarios { becomes_true, wait }
import ../share/estimate { Reply }
import ../share/samples { event, season, years }
import ./helpers/accounts { registrar }
import ./helpers/calendars {
  great_flood, interview_and_submit, narrow_to_three_decembers, play_with_example_case,
  play_with_small_case, three_harvests,
}
import ./helpers/requests {
  add_event, add_landmark, answer, approve, correct_to, dated, following_up, hand_over, look,
  open_case, reword, submit, withdraw,
}
import ./helpers/screens { shown_estimate }

with scenarios, test_tabs

test "a case is sent, sent back with a reason, sent again and taken back" {
  play_with_small_case((boss, ann, id) => {
    desk = ann.open_tab("/cases/{id}")
    expect desk.is_disabled("Send for approval")
    desk.click("After")
    desk.click("Send for approval")
    expect not desk.is_visible("Before") and not desk.is_visible("Approve")

    office = boss.open_tab("/cases/{id}")
    office.click("Send back")
    office.type("What should the registrar do?", "Ask about the harvest.")
    office.click("Send to the registrar")
    expect office.count(css("dialog")) == 0 and not office.is_visible("Before")
    expect becomes_true(15s, () => desk.is_visible("Sent back: Ask about the harvest."))
    desk.click("Before")
    desk.click("Send for approval")
    desk.click("Take back")
    expect desk.is_visible("In interview") and desk.is_visible("Question 3")
  })
}

test "a supervisor is told what's weak about a case, and what isn't" {
  (answers, expected): (List<(Text, Reply)>, List<Text>) = each(
    (
      [("the flood", :after), ("the election", :before), ("the harvest", :during)],
      [
        "The answers agree.",
        "Nothing else in the calendar can narrow it.",
        "It lies inside the range of years.",
        "A follow-up is still to be asked: How long after the flood ended was the birth?",
      ],
    ),
    (
      [("the flood", :after), ("the harvest", :dont_know)],
      [
        "It rests on a single answer.",
        "Asking about the election could narrow it.",
        "It reaches the edge of the range, at Dec 1984.",
      ],
    ),
    (
      [("the fire", :before), ("the flood", :during)],
      [
        "The answers don't all agree.",
        "Asking about the harvest could narrow it.",
        "It reaches the edge of the range, at Jan 1975.",
      ],
    ),
    (
      [("the fire", :dont_know)],
      [
        "No answer counts, so this is just the range of years.",
        "Asking about the flood could narrow it.",
        "It reaches both edges of the range.",
      ],
    ),
  )

  play_with_small_case((boss, ann, id) => {
    for (name, reply) in answers { answer(ann, id, name, reply) }
    submit(ann, id)
    office = boss.open_tab("/cases/{id}")
    expect office.texts(css(".review li")) == expected
    expect office.count(css(".review .doubt")) == if answers.size == 3 { 1 } else { 3 }
  })
}

test "a review has its three ticks first, and then each kind of warning in turn" {
  play_with_example_case((boss, ann, id) => {
    narrow_to_three_decembers(ann, id)
    ann.send(following_up(ann, id, great_flood, :after, years(1)))
    _ = open_case(ann)
    add_event(ann, id, dated("the wedding", "1960-03"))
    add_landmark(boss, event("the wedding", "1961-07", "1961-07"))
    reword(boss, great_flood, to: "the landslide")
    submit(ann, id)
    office = boss.open_tab("/cases/{id}")
    expect office.texts(css(".estimate h2")) == ["December 1980"]
    lines = office.texts(css(".review > ul:first-of-type > li"))
    expect office.texts(css(".review .doubt")) == lines[3..]
      and lines == [
        "The answers agree.",
        "Nothing else in the calendar can narrow it.",
        "It lies inside the range of years.",
        "A follow-up is still to be asked: How old was the child when the ferry disaster began?",
        "Just one answer has a gap, so no other gap checks it.",
        "The question about the landslide was asked as “the great flood”.",
        "“the wedding” is both a family event and in the calendar, so one memory could have two votes.",
        "1 other case may be for the same person.",
      ]
  })
}

test "a supervisor is told if only the registrar's guess at the years narrows the estimate" {
  play_with_small_case((boss, ann, _) => {
    add_landmark(boss, season("the rains", 5, 8))
    id = open_case(ann, from: 1983, to: 1983)
    answer(ann, id, "the election", :after)
    answer(ann, id, "the rains", :during)
    submit(ann, id)
    office = boss.open_tab("/cases/{id}")
    expect shown_estimate(office) == ["Jun – Sep 1983"]
    expect office.texts(css(".review .doubt")) == [
      "Sep 1982 is outside the range, but fits the answers at least as well.",
      "A follow-up is still to be asked: How long after the election ended was the birth?",
      "1 other case may be for the same person.",  // The scene's first case is for Mina Das too.
    ]
  })
}

test "a season that's still to come casts no doubt on the range" {
  play_with_small_case((boss, ann, _) => {
    add_landmark(boss, season("the rains", 5, 8))
    add_landmark(boss, event("the fair", "2026-02", "2026-02"))
    id = open_case(ann, from: 2026, to: 2026)
    answer(ann, id, "the fair", :after)
    answer(ann, id, "the rains", :during)
    submit(ann, id)
    expect boss.open_tab("/cases/{id}").is_visible("It lies inside the range of years.")
  })
}

test "an approved estimate stays on the screen when the calendar is corrected" {
  play_with_small_case((boss, ann, id) => {
    interview_and_submit(ann, id)
    office = boss.open_tab("/cases/{id}")
    office.click("Approve")
    expect office.has_text(css("dialog"), "9 months fit equally well: {three_harvests.join(", ")}.")
    office.click("Approve for good")
    expect office.is_visible("Approved by Supervisor (admin@example.com)")
    expect office.is_visible("Interviewed by ann (ann@example.com)")
    expect not office.has_text(css(".seal"), "has since changed")

    correct_to(boss, event("the flood", "1981-08", "1981-08"))
    desk = ann.open_tab("/cases/{id}")
    expect shown_estimate(desk) == three_harvests and desk.is_visible("Aug – Sep 1979")
    expect desk.has_text(css(".seal"), "The calendar has since changed for the flood.")
    desk.click("Cases")
    expect desk.texts(css(".summary")) == [three_harvests.join(" or ")]
  })
}

test "an approval is stopped if the estimate moves while the supervisor is confirming it" {
  play_with_small_case((boss, ann, id) => {
    interview_and_submit(ann, id)
    office = boss.open_tab("/cases/{id}")
    office.click("Approve")
    correct_to(boss, event("the flood", "1981-08", "1981-08"))
    wait(15s)
    office.click("Approve for good")
    expect office.has_text(css("body"), "has changed since") and look(ann, id).status is :waiting
    expect shown_estimate(office) == ["Nov 1981 – Jan 1982"]
  })
}

test "a case that's handed over leaves its first registrar's screen" {
  play_with_small_case((boss, ann, id) => {
    (bo, desk, office) =
      (registrar("bo"), ann.open_tab("/cases/{id}"), boss.open_tab("/cases/{id}"))
    office.click("More")
    office.click("Hand to another registrar")
    office.type("New registrar", "bo (bo@example.com)")
    office.click("Hand over")
    expect office.is_visible("Handed it to bo") and bo.open_tab("/").is_visible("Mina Das")
    expect becomes_true(15s, () => desk.has_text(css("h1"), "This case isn't among yours."))
  })
}

test "an approved case names everyone who had a part in it" {
  play_with_small_case((boss, ann, id) => {
    bo = registrar("bo")
    answer(ann, id, "the fire", :after)
    hand_over(boss, id, to: "bo")
    interview_and_submit(bo, id)
    approve(boss, id)
    withdraw(boss, "the harvest")

    tab = bo.open_tab("/cases/{id}")
    expect tab.is_visible("Case 1 · Born in Char Alipur · Informant: Her mother · Registrar: bo")
    expect tab.is_visible("Interviewed by ann and bo")
    expect tab.texts(css(".history small")).map(line => Text(line.cut(' ').0))
      == ["ann", "Supervisor", "bo", "Supervisor"]
    expect tab.has_text(css(".seal"), "The calendar has since changed for the harvest.")
    expect shown_estimate(tab) == three_harvests
  })
}

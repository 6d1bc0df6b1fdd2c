// A case's record of who did what, as people read it later.
import calls { Edit }
import test_tabs { css }
import server/scenarios { TestClient }
import ../share/case_details { CaseDetails }
import ../share/samples { years }
import ./account
import ./cases
import ./helpers/accounts { id_of, other_supervisor, registrar }
import ./helpers/calendars { great_flood, play_with_example_calendar, play_with_example_case }
import ./helpers/requests {
  add_event, answer, approve, as_seen, born_between, brother, certificate, change_first, changes_to,
  dated, following_up, hand_over, look, open_case, send_and_approve, send_back, submit, take_back,
}
import ./helpers/screens { tick_gap_in_dialog }
import ./people

with scenarios, test_tabs

fn flood_case(owner: TestClient) -> Text {
  id = open_case(owner)
  answer(owner, id, great_flood, :after)
  id
}

// ## Who did it

const own_work = "Approved by someone who worked on this case."

test "an approval under a colleague's name shows whose account made it" {
  play_with_example_calendar(() => {
    (a, b) = (other_supervisor("a"), other_supervisor("b"))
    id = flood_case(a)
    submit(a, id)
    _ = a.send(Server.account.rename(Edit.of("a", "b")))
    approve(a, id)
    _ = a.send(Server.account.rename(Edit.of("b", "a")))

    tab = b.open_tab("/cases/{id}")
    expect tab.texts(css(".seal h2")) == ["Approved by b (a@example.com)"]
    expect tab.is_visible("Interviewed by a (a@example.com)") and tab.is_visible(own_work)
    expect tab.texts(css(".history small")).map(line => Text(line.cut_text(" · ").0))
      == ["a (a@example.com)", "a (a@example.com)", "b (a@example.com)"]
  })
}

test "a registrar is told if the approver once had the case, and isn't sent their address" {
  play_with_example_calendar(() => {
    (a, r) = (other_supervisor("a"), registrar("r"))
    (first, second) = (flood_case(r), flood_case(r))
    hand_over(a, first, to: "a")
    hand_over(a, first, to: "r")
    for id in [copy first, second] {
      send_and_approve(a, r, id)
      tab = r.open_tab("/cases/{id}")
      expect tab.is_visible("Approved by a") and tab.is_visible(own_work) == (id == first)
      expect not r.post_call(Server.cases.get(id)).contains("a@example.com")
    }
  })
}

test "a supervisor can tell apart two interviewers of one name, and a namesake who approves" {
  play_with_example_calendar(() => {
    (a, b, r) = (other_supervisor("a"), other_supervisor("b"), registrar("r"))
    _ = a.send(Server.account.rename(Edit.of("a", "r")))
    _ = b.send(Server.account.rename(Edit.of("b", "r")))
    id = flood_case(r)
    hand_over(a, id, to: "b")
    answer(b, id, "the monsoon", :during)
    send_and_approve(a, b, id)
    tab = a.open_tab("/cases/{id}")
    expect tab.is_visible("Interviewed by r (r@example.com) and r (b@example.com)")
    expect tab.is_visible("Approved by r (a@example.com)") and not tab.is_visible(own_work)
  })
}

// ## A case that has been sent

const kept = "This case has been sent for approval before, so it's kept."

fn is_offered_deletion(owner: TestClient, id: Str) -> Bool {
  tab = owner.open_tab("/cases/{id}")
  tab.click("More")
  tab.is_visible("Delete the case")
}

test "a case that was sent back or taken back is kept, and can be corrected and sent again" {
  play_with_example_calendar(() => {
    (a, r) = (other_supervisor("a"), registrar("r"))
    (sent_back, taken_back, unsent) = (flood_case(r), flood_case(r), flood_case(r))
    submit(r, sent_back)
    send_back(a, sent_back, "Ask again.")
    submit(r, taken_back)
    take_back(r, taken_back)
    for id in [sent_back, taken_back] {
      expect r.send(Server.cases.delete(as_seen(r, id))) fails e and e.message == kept
      expect not is_offered_deletion(r, id)
      _ = r.send(
        Server.cases.correct(id, Edit.of(born_between(1975, 1984), born_between(1970, 1984)))
      )
      submit(r, id)
      expect look(r, id).status is :waiting
    }

    expect is_offered_deletion(r, unsent)
    expect r.send(Server.cases.delete(as_seen(r, unsent))) succeeds
  })
}

test "handing a case over makes no difference to whether it's kept" {
  play_with_example_calendar(() => {
    (a, b, r) = (other_supervisor("a"), other_supervisor("b"), registrar("r"))
    (sent, unsent) = (flood_case(r), flood_case(r))
    submit(r, sent)
    hand_over(a, sent, to: "b")
    hand_over(a, unsent, to: "b")
    take_back(b, sent)
    expect b.send(Server.cases.delete(as_seen(b, sent))) fails e and e.message == kept
    expect b.send(Server.cases.delete(as_seen(b, unsent))) succeeds
  })
}

// ## What a correction replaced

test "the history shows whose case it was before a correction" {
  play_with_example_calendar(() => {
    r = registrar("r")
    minas = CaseDetails { ..born_between(1975, 1984), birthplace: "Char", informant: "" }
    tab = r.open_tab("/cases/{r.send(Server.cases.open(minas))}")
    tab.click("More")
    tab.click("Edit details and years")
    tab.type("Person's name", "Rina Roy")
    tab.type("Who is answering (optional)", "aunt")
    tab.click("Save")
    expect tab.texts(css(".history p"))[1..]
      == ["Corrected the name from “Mina Das” to “Rina Roy”; the informant from (blank) to “aunt”"]
  })
}

test "saving what hasn't changed adds no line, and a correction with Withdraw adds two" {
  play_with_example_case((boss, ann, id) => {
    answer(ann, id, great_flood, :after)
    add_event(ann, id, dated(brother, "1980-03"))
    (earlier, tab) = (changes_to(ann, id), ann.open_tab("/cases/{id}"))
    for button in ["Edit {brother}", "Change the answer about the great flood"] {
      tab.click(button)
      tab.click("Save")
      expect tab.count(css("dialog")) == 0
    }

    hand_over(boss, id, to: "ann")
    expect changes_to(ann, id) == earlier
    tab.click("Edit {brother}")
    tab.type("Year", "1981")
    tab.click("Withdraw")
    expect changes_to(ann, id)
      == earlier + [
        "Corrected the family event “her brother's birth”: the dates from Mar 1980 to Mar 1981",
        "Withdrew the family event “her brother's birth”, Mar 1981, with the source “{certificate}”",
      ]
  })
}

// ## Who interviewed

test "a handover and a remark, a gap or a follow-up leave the first registrar an interviewer" {
  (work, names): (Text, List<Text>) = each(
    ("remark", ["ann", "bo"]),
    ("gap", ["ann", "bo"]),
    ("follow-up", ["ann", "bo"]),
    ("nothing", ["ann"]),
    ("reply", ["bo"]),
  )

  play_with_example_case((boss, ann, id) => {
    bo = registrar("bo")
    answer(ann, id, great_flood, :after)
    hand_over(boss, id, to: "bo")
    desk = bo.open_tab("/cases/{id}")
    desk.click("Change the answer about the great flood")
    match work {
      "remark" => desk.type("What they said", "on the bank")
      "gap" => {
        tick_gap_in_dialog(desk)
        desk.type("How many", "2")
      }
      "reply" => desk.type("Answer", "Before")
      else => {}
    }

    desk.click("Save")
    if work == "follow-up" { bo.send(following_up(bo, id, great_flood, :after, none)) }

    send_and_approve(boss, bo, id)
    with_addresses = names.map(name => "{name} ({name}@example.com)").join(" and ")
    expect boss.open_tab("/cases/{id}").is_visible("Interviewed by {with_addresses}")
    expect bo.open_tab("/cases/{id}").is_visible("Interviewed by {names.join(" and ")}")
    expect not bo.post_call(Server.cases.get(id)).contains("@example.com")
  })
}

test "each account is named once, answer by answer, whatever it's called" {
  play_with_example_calendar(() => {
    (a, b, r) = (other_supervisor("a"), other_supervisor("b"), registrar("r"))
    id = flood_case(r)
    _ = a.send(Server.people.rename(id_of(a, "r"), Edit.of("r", "b")))
    answer(r, id, "the monsoon", :during)
    hand_over(a, id, to: "a")
    answer(a, id, "the ferry disaster", :before)
    hand_over(a, id, to: "b")
    for count in [1, 2] { change_first(b, id, :after, years(count)) }
    hand_over(a, id, to: "r")
    change_first(r, id, :after, none)
    send_and_approve(a, r, id)
    expect a.open_tab("/cases/{id}")
      .is_visible("Interviewed by r (r@example.com) and b (b@example.com) and a (a@example.com)")
    expect r.open_tab("/cases/{id}").is_visible("Interviewed by r and b and a")
  })
}

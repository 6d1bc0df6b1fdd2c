// What's typed under a question belongs to that question, however the registrar leaves and returns.
import calls { Seen }
import test_tabs { BrowserTab, css }
import server/scenarios { TestClient, wait }
import ../share/samples { event }
import ./calendar
import ./helpers/calendars { great_flood, narrow_to_three_decembers, play_with_example_case }
import ./helpers/requests {
  add_landmark, answer, brother, change_first, look, named, reword, withdraw,
}
import ./helpers/screens { add_in_march, has_a_gap, question, shown_estimate }
import ./interview { Response }

with scenarios, test_tabs

const remark_field = "What they said (optional)"

type WayBack = reload | back | list_of_cases

fn leave_and_return(tab: BrowserTab, way: WayBack, meanwhile: fn()) {
  match way {
    :reload => {
      meanwhile()
      tab.reload()
    }
    :back => {
      tab.click("Calendar")
      meanwhile()
      tab.back()
    }
    :list_of_cases => {
      tab.click("Cases")
      meanwhile()
      tab.click("Mina Das")
    }
  }

  wait(15s)
}

// The text in each of the question's fields that has any.
fn filled_in(tab: BrowserTab) -> List<Text> {
  [remark_field, "How many"]
    .filter(field => tab.is_visible(field))
    .map(field => tab.value(field))
    .filter(text => not text.is_empty())
}

fn type_two_years(tab: BrowserTab) {
  tab.type(remark_field, "she was two at the flood")
  tab.click(has_a_gap)
  tab.type("How many", "2")
}

test "typing for the flood doesn't come back under a family event that has become the next question" {
  play_with_example_case((_, ann, id) => {
    tab = ann.open_tab("/cases/{id}")
    type_two_years(tab)
    add_in_march(tab, brother, "1980")
    leave_and_return(tab, each(WayBack.all), () => {})
    expect question(tab) == "Was the birth before, during or after her brother's birth?"
    expect filled_in(tab) == [] and not tab.is_checked(has_a_gap)
    expect tab.has_text(css("#notices"), "You had typed: “she was two at the flood")
    tab.click("Before")
    expect tab.texts(css(".clue strong, .clue q")) == ["Before her brother's birth"]
  })
}

test "typing isn't filled in once its question has been answered in another tab" {
  play_with_example_case((_, ann, id) => {
    tab = ann.open_tab("/cases/{id}")
    type_two_years(tab)
    leave_and_return(tab, each(WayBack.all), () => answer(ann, id, great_flood, :after))
    expect question(tab) == "Was the birth before, during or after the ferry disaster?"
    expect filled_in(tab) == []
  })
}

test "typing comes back if its own question does" {
  play_with_example_case((_, ann, id) => {
    tab = ann.open_tab("/cases/{id}")
    type_two_years(tab)
    leave_and_return(tab, each(WayBack.all), () => {})
    tab.click("Before")
    expect shown_estimate(tab) == ["Aug 1976 – Aug 1977"]
    expect tab.texts(css(".clue q")) == ["she was two at the flood"]
  })
}

// ## Any question or follow-up, whatever happens while she's away

type Typing = suggested | then_picked | picked_first | picked_during_a_save | follow_up

fn pick_the_fire(tab: BrowserTab) {
  tab.type("Ask about something else", "fire")
  tab.click("the bazaar fire (Feb 1977)")
}

// Each of these begins with the flood on the screen.
fn begin(typing: Typing, ann: TestClient, id: Str) -> BrowserTab {
  if typing is :follow_up { narrow_to_three_decembers(ann, id) }
  tab = ann.open_tab("/cases/{id}")
  if typing is :picked_during_a_save {
    tab.set_network(:late_request(5s))
    tab.click("After")
  }

  if typing is :picked_first | :picked_during_a_save { pick_the_fire(tab) }
  wait(30s)
  if typing is :follow_up { tab.type("How many", "2") } else { type_two_years(tab) }
  if typing is :then_picked { pick_the_fire(tab) }
  tab
}

type Change = nothing | better_question | renamed | withdrawn | answered | follow_up_due

fn make(change: Change, boss: TestClient, ann: TestClient, id: Str) {
  has_answer = look(ann, id).basis.clues.any(clue => clue.landmark.name == great_flood)
  match change {
    :nothing => {}
    :better_question => add_landmark(boss, event("the eclipse", "1980-01", "1980-01"))
    :renamed => reword(boss, great_flood, to: "the landslide")
    :withdrawn => withdraw(boss, great_flood)
    :answered if has_answer => ann.send(
      Server.interview.remove(id, named(ann, great_flood).id, Seen.of(Response { reply: :after }))
    )
    :answered => answer(ann, id, great_flood, :after)

    // This leaves a follow-up about the flood, and not the one that may have been begun.
    :follow_up_due => {
      for landmark in ann.send(Server.calendar.list()) {
        if landmark.name != great_flood { withdraw(boss, landmark.name) }
      }

      if has_answer {
        change_first(ann, id, :before, none)
      } else {
        answer(ann, id, great_flood, :before)
      }
    }
  }
}

test "typing is only ever filled in under the words that it was typed for, or then picked" {
  set_time_limit(5m)
  (typing, change, way) = (each(Typing.all), each(Change.all), each(WayBack.all))
  play_with_example_case((boss, ann, id) => {
    tab = begin(typing, ann, id)
    given_for = question(tab)
    expect filled_in(tab).has("2")
    leave_and_return(tab, way, () => make(change, boss, ann, id))
    expect filled_in(tab) == [] or question(tab) == given_for
    if change is :nothing and typing is :suggested | :follow_up { expect filled_in(tab).has("2") }
  })
}

// However a reply is given, it's only saved under the name that the registrar was shown.
import test_tabs { BrowserTab, css }
import server/scenarios { TestClient, wait }
import ../share/gaps
import ./helpers/calendars { play_with_small_case }
import ./helpers/requests { add_event, answer, answer_about_event, correcting, dated, look, reword }

with scenarios, test_tabs

table Subject  | title: Str {
  event        | "the flood"
  season       | "the harvest"
  family_event | "the wedding"
}

type Way = first_answer | changed_reply | follow_up
type Renaming = not_at_all | heard_first | heard_afterwards | while_saving

// Brings the question to the screen, and gives the button that then saves a reply to it.
fn begin(way: Way, subject: Subject, tab: BrowserTab) -> Text {
  match way {
    :first_answer => {
      tab.type("Ask about something else", subject.title)
      tab.click(css("[role=option]"))
      "During"
    }
    :changed_reply => {
      tab.click("Change the answer about {subject.title}")
      tab.type("Answer", "Don't know")
      "Save"
    }
    :follow_up => {
      tab.type("How many", "2")
      "Save the gap"
    }
  }
}

fn answer_and_run_out_of_questions(subject: Subject, ann: TestClient, id: Str) {
  answer(ann, id, "the election", :during)
  match subject {
    :event => answer(ann, id, subject.title, :after)
    :season => answer(ann, id, subject.title, :not_during)
    :family_event => answer_about_event(ann, id, :after)
  }
}

fn rename(subject: Subject, boss: TestClient, ann: TestClient, id: Str) {
  if subject is :family_event {
    _ = ann.send(correcting(ann, id, dated("the landslide", "1980-03")))
  } else {
    reword(boss, subject.title, to: "the landslide")
  }
}

fn what_was_said(ann: TestClient, id: Str) -> List<Text> {
  look(ann, id).basis.clues.map(clue => "{clue.reply.label}{gaps.suffix(clue.gap)}")
}

test "a reply is saved unless its question is renamed meanwhile, and then she's told" {
  set_time_limit(2m)
  (subject, way, renaming) = (each(Subject.all), each(Way.all), each(Renaming.all))
  if subject is :season and way is :follow_up { return }

  play_with_small_case((boss, ann, id) => {
    add_event(ann, id, dated("the wedding", "1980-03"))
    if way is not :first_answer { answer_and_run_out_of_questions(subject, ann, id) }
    (earlier, tab) = (what_was_said(ann, id), ann.open_tab("/cases/{id}"))
    button = begin(way, subject, tab)

    if renaming is :heard_first | :heard_afterwards { rename(subject, boss, ann, id) }
    if renaming is :heard_first { wait(15s) }
    if renaming is :while_saving { tab.set_network(:late_request(5s)) }
    if tab.is_visible(button) { tab.click(button) }
    if renaming is :while_saving { rename(subject, boss, ann, id) }
    wait(30s)

    is_renamed = renaming is not :not_at_all
    expect (what_was_said(ann, id) == earlier) == is_renamed
    expect tab.has_text(css("body"), "has just been reworded") == is_renamed
  })
}

test "a remark that's typed during a rename is saved, under the name that its reply was asked by" {
  play_with_small_case((boss, ann, id) => {
    answer(ann, id, "the flood", :after)
    tab = ann.open_tab("/cases/{id}")
    tab.click("Change the answer about the flood")
    rename(:event, boss, ann, id)
    wait(15s)
    expect tab.texts(css("dialog h2")) == ["Was the birth before, during or after the flood?"]
    tab.type("What they said", "on the bank")
    tab.click("Save")
    expect tab.texts(css(".clue q")) == ["on the bank"] and tab.is_visible("asked as “the flood”")
  })
}

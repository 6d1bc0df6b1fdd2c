// What becomes of a question and its answer when the event or season is renamed.
import test_tabs { BrowserTab, css }
import server/scenarios { TestClient, wait }
import ../share/gaps
import ../share/samples { event }
import ./helpers/calendars { great_flood, play_with_example_case, play_with_small_case }
import ./helpers/requests {
  add_event, answer, answer_about_event, correct_to, correcting, dated, look, reword,
  send_and_approve, submit,
}
import ./helpers/screens { shown_estimate, tick_gap_in_dialog }

with scenarios, test_tabs

// ## An answer keeps the name that it was asked by

const as_asked = "asked as “the great flood”"

test "an answer shows the name that it was asked by, and an approval fixes that" {
  play_with_example_case((boss, ann, id) => {
    answer(ann, id, great_flood, :after)
    submit(ann, id)
    reword(boss, great_flood, to: "the landslide")
    tab = boss.open_tab("/cases/{id}")
    expect tab.is_visible("After the landslide") and tab.is_visible(as_asked)
    expect tab.texts(css(".review .doubt")).has("The question about the landslide was {as_asked}.")
    expect shown_estimate(tab) == ["Sep 1979 – Dec 1984"]

    tab.click("Approve")
    tab.click("Approve for good")
    reword(boss, "the landslide", to: great_flood)
    desk = ann.open_tab("/cases/{id}")
    expect desk.is_visible("After the landslide") and desk.is_visible(as_asked)
    expect desk.is_visible("64 months fit equally well")
  })
}

test "an approved case keeps its names, and only tells of dates that differ from today's" {
  play_with_example_case((boss, ann, id) => {
    answer(ann, id, great_flood, :after)
    send_and_approve(boss, ann, id)
    reword(boss, great_flood, to: "the landslide")
    tab = ann.open_tab("/cases/{id}")
    for year in [1979, 1980, 1979] {
      correct_to(boss, event("the landslide", "{year}-08", "{year}-09"))
      tab.reload()
      expect tab.is_visible("After the great flood")
      expect shown_estimate(tab) == ["Sep 1979 – Dec 1984"]
      expect tab.is_visible("This estimate is fixed, even if the calendar is corrected.")
        == (year == 1979)
      expect tab.has_text(css(".seal"), "The calendar has since changed for the great flood.")
        == (year == 1980)
    }
  })
}

test "an answer follows corrected dates, and only a new name brings a note" {
  play_with_example_case((boss, ann, id) => {
    answer(ann, id, great_flood, :after)
    is_renamed = each(false, true)
    correct_to(boss, event(great_flood, "1980-08", "1980-09"))
    if is_renamed { reword(boss, great_flood, to: "the landslide") }
    tab = ann.open_tab("/cases/{id}")
    expect shown_estimate(tab) == ["Sep 1980 – Dec 1984"]
    expect tab.is_visible("52 months fit equally well")
    expect tab.has_text(css("main"), "asked as") == is_renamed
  })
}

test "an answer that's changed or removed leaves the name it was asked by in the history" {
  about = "about the landslide ({as_asked})"
  (button, line) = each(
    ("Save", "Changed the answer {about} from “After” to “Before”"),
    ("Remove", "Removed the answer “After” {about}"),
  )

  play_with_example_case((boss, ann, id) => {
    answer(ann, id, great_flood, :after)
    reword(boss, great_flood, to: "the landslide")
    tab = ann.open_tab("/cases/{id}")
    tab.click("Change the answer about the landslide")
    if button == "Save" { tab.type("Answer", "Before") }
    tab.click(button)
    expect tab.texts(css(".history p"))[1..] == [line]
    expect not tab.has_text(css(".timeline"), "asked as")
  })
}

test "an answer keeps the name it was asked by until its reply changes" {
  play_with_example_case((boss, ann, id) => {
    answer(ann, id, great_flood, :after)
    reword(boss, great_flood, to: "the landslide")
    tab = ann.open_tab("/cases/{id}")
    tab.click("Change the answer about the landslide")
    tab.type("What they said", "The water had gone.")
    tab.click("Save")
    expect tab.texts(css(".clue q")) == ["The water had gone."] and tab.is_visible(as_asked)

    tab.click("Change the answer about the landslide")
    tick_gap_in_dialog(tab)
    tab.type("How many", "2")
    tab.click("Save")
    expect tab.is_visible("After the landslide, by 2 years") and tab.is_visible(as_asked)

    tab.click("Change the answer about the landslide")
    tab.type("Answer", "Before")
    tab.click("Save")
    expect not tab.has_text(css(".timeline"), "asked as")
  })
}

test "a new reply is refused if its event was renamed after the dialog opened" {
  play_with_example_case((boss, ann, id) => {
    answer(ann, id, great_flood, :after)
    tab = ann.open_tab("/cases/{id}")
    tab.click("Change the answer about the great flood")
    tab.type("Answer", "Before")
    reword(boss, great_flood, to: "the landslide")
    wait(each(0s, 15s))  // The page hears of it after the save, or before.
    for _ in 0..2 {
      tab.click("Save")
      wait(15s)
      expect tab.is_visible("After the landslide") and tab.is_visible(as_asked)
      expect tab.has_text(css("dialog"), "has just been reworded")
    }

    tab.click("Cancel")
    tab.click("Change the answer about the landslide")
    tab.type("Answer", "Before")
    tab.click("Save")
    expect tab.texts(css(".clue strong")) == ["Before the landslide"]
    expect not tab.has_text(css(".timeline"), "asked as")
    expect shown_estimate(tab) == ["Jan 1975 – Aug 1979"]
  })
}

// ## However a reply is given, it's only saved under the name that the registrar was shown

table Subject  | title: Str {
  event        | "the flood"
  season       | "the harvest"
  family_event | "the wedding"
}

type Way = first_answer | changed_reply | follow_up
type Renaming = not_at_all | heard_first | heard_afterwards | while_saving

// Brings the question to the screen, and gives the button that then saves a reply to it.
fn begin(way: Way, subject: Subject, tab: BrowserTab) -> Text {
  match way {
    :first_answer => {
      tab.type("Ask about something else", subject.title)
      tab.click(css("[role=option]"))
      "During"
    }
    :changed_reply => {
      tab.click("Change the answer about {subject.title}")
      tab.type("Answer", "Don't know")
      "Save"
    }
    :follow_up => {
      tab.type("How many", "2")
      "Save the gap"
    }
  }
}

fn answer_and_run_out_of_questions(subject: Subject, ann: TestClient, id: Str) {
  answer(ann, id, "the election", :during)
  match subject {
    :event => answer(ann, id, subject.title, :after)
    :season => answer(ann, id, subject.title, :not_during)
    :family_event => answer_about_event(ann, id, :after)
  }
}

fn rename(subject: Subject, boss: TestClient, ann: TestClient, id: Str) {
  if subject is :family_event {
    _ = ann.send(correcting(ann, id, dated("the landslide", "1980-03")))
  } else {
    reword(boss, subject.title, to: "the landslide")
  }
}

fn what_was_said(ann: TestClient, id: Str) -> List<Text> {
  look(ann, id).basis.clues.map(clue => "{clue.reply.label}{gaps.suffix(clue.gap)}")
}

test "a reply is saved unless its question is renamed meanwhile, and then she's told" {
  set_time_limit(2m)
  (subject, way, renaming) = (each(Subject.all), each(Way.all), each(Renaming.all))
  if subject is :season and way is :follow_up { return }

  play_with_small_case((boss, ann, id) => {
    add_event(ann, id, dated("the wedding", "1980-03"))
    if way is not :first_answer { answer_and_run_out_of_questions(subject, ann, id) }
    (earlier, tab) = (what_was_said(ann, id), ann.open_tab("/cases/{id}"))
    button = begin(way, subject, tab)

    if renaming is :heard_first | :heard_afterwards { rename(subject, boss, ann, id) }
    if renaming is :heard_first { wait(15s) }
    if renaming is :while_saving { tab.set_network(:late_request(5s)) }
    if tab.is_visible(button) { tab.click(button) }
    if renaming is :while_saving { rename(subject, boss, ann, id) }
    wait(30s)

    is_renamed = renaming is not :not_at_all
    expect (what_was_said(ann, id) == earlier) == is_renamed
    expect tab.has_text(css("body"), "has just been reworded") == is_renamed
  })
}

test "a remark that's typed during a rename is saved, under the name that its reply was asked by" {
  play_with_small_case((boss, ann, id) => {
    answer(ann, id, "the flood", :after)
    tab = ann.open_tab("/cases/{id}")
    tab.click("Change the answer about the flood")
    rename(:event, boss, ann, id)
    wait(15s)
    expect tab.texts(css("dialog h2")) == ["Was the birth before, during or after the flood?"]
    tab.type("What they said", "on the bank")
    tab.click("Save")
    expect tab.texts(css(".clue q")) == ["on the bank"] and tab.is_visible("asked as “the flood”")
  })
}

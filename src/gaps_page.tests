// Gaps, as a registrar enters them and reads them back.
import test_tabs { css }
import server/scenarios { wait }
import ../share/samples { event, years }
import ./helpers/calendars { great_flood, play_with_example_case }
import ./helpers/requests { add_landmark, answer, look }
import ./helpers/screens { has_a_gap, marks, question, shown_estimate, tick_gap_in_dialog }

with scenarios, test_tabs

test "a gap is given with an answer, and the timeline words it and draws its months" {
  play_with_example_case((_, ann, id) => {
    tab = ann.open_tab("/cases/{id}")
    tab.click(has_a_gap)
    tab.type("How many", "2")
    expect tab.texts(css(".replies small"))
      == ["leaves 13 months", "takes no gap", "leaves 13 months", "takes no gap"]
    tab.click("Before")
    expect shown_estimate(tab) == ["Aug 1976 – Aug 1977"]
      and tab.is_visible("13 months fit equally well")
    expect tab.texts(css(".clue strong")) == ["Before the great flood, by 2 years"]

    tab.click("Change the answer about the great flood")
    tab.type("How many", "1")
    tab.type("Up to (optional)", "2")
    tab.click("Save")
    expect tab.texts(css(".clue strong")) == ["Before the great flood, by 1 to 2 years"]
    expect marks(tab, 2, "band", "data-tip") == ["Aug 1976 – Aug 1978"]
    expect tab.has_text(css(".history"), "from “Before, by 2 years” to “Before, by 1 to 2 years”")

    tab.click("Change the answer about the great flood")
    tab.type("How many", "3")
    tab.type("Up to (optional)", "")
    tab.type("Counted in", "completed months")
    tab.click("Save")
    expect shown_estimate(tab) == ["Apr – May 1979"]
  })
}

test "a gap is removed by its box, or by a reply that takes none" {
  play_with_example_case((_, ann, id) => {
    answer(ann, id, great_flood, :before, gap: years(2))
    tab = ann.open_tab("/cases/{id}")
    tab.click("Change the answer about the great flood")
    reply = each("Before", "During")
    if reply == "Before" { tick_gap_in_dialog(tab) } else { tab.type("Answer", reply) }
    tab.click("Save")
    expect tab.texts(css(".clue strong")) == ["{reply} the great flood"]
  })
}

test "a gap that isn't allowed is refused with a reason, and nothing is saved" {
  whole = "Enter a whole number from 0 to 99."
  (lowest, highest, reply, why) = each(
    ("3", "2", "Before", "The highest number can't be below the lowest."),
    ("100", "", "Before", whole),
    ("-1", "", "Before", whole),
    ("1.5", "", "After", "Enter a whole number."),
    ("2", "", "During", "Only “Before” or “After” can have a gap."),
  )

  play_with_example_case((_, ann, id) => {
    tab = ann.open_tab("/cases/{id}")
    tab.click(has_a_gap)
    tab.type("How many", lowest)
    tab.type("Up to (optional)", highest)
    tab.click(reply)
    expect tab.has_text(css(".question"), why) and look(ann, id).basis.clues.is_empty()
  })
}

test "a gap that's been typed holds its question, and isn't left over for a season" {
  play_with_example_case((boss, ann, id) => {
    tab = ann.open_tab("/cases/{id}")
    tab.click(has_a_gap)
    tab.type("How many", "2")
    add_landmark(boss, event("the eclipse", "1980-01", "1980-01"))
    answer(ann, id, "the cold fogs", :dont_know)
    wait(15s)
    expect question(tab) == "Was the birth before, during or after the great flood?"
    expect tab.value("How many") == "2"
    tab.type("Ask about something else", "monsoon")
    tab.click("the monsoon (Every Jun – Sep)")
    expect not tab.is_visible(has_a_gap)
    tab.click("During")
    expect tab.texts(css(".clue strong"))[1..] == ["During the monsoon"]
  })
}

test "a gap that fits no month is marked, and isn't named as another answer's rival" {
  play_with_example_case((_, ann, id) => {
    answer(ann, id, great_flood, :before, gap: years(99))
    answer(ann, id, "the monsoon", :during)
    answer(ann, id, "the cold fogs", :during)
    expect ann.open_tab("/cases/{id}").texts(css(".objection")) == [
      "Disagrees with the range of years, which may be too narrow.",
      "Disagrees with “During the cold fogs”.",
      "Disagrees with “During the monsoon”.",
    ]
  })
}

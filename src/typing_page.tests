// What's typed under a question belongs to that question, however the registrar leaves and returns.
import test_tabs { BrowserTab, css }
import server/scenarios { wait }
import ./example_calendar { play_with_example_case }
import ./family { brother, certificate }
import ./gaps_page { has_a_gap }
import ./interview { answer }
import ./interview_page { question, shown_estimate }

with scenarios, test_tabs

const remark_field = "What they said (optional)"

type WayBack = reload | back | list_of_cases

fn leave_and_return(tab: BrowserTab, way: WayBack, meanwhile: fn()) {
  match way {
    :reload => {
      meanwhile()
      tab.reload()
    }
    :back => {
      tab.click("Calendar")
      meanwhile()
      tab.back()
    }
    :list_of_cases => {
      tab.click("Cases")
      meanwhile()
      tab.click("Mina Das")
    }
  }

  wait(15s)
}

// The text in each of the question's fields that has any.
fn filled_in(tab: BrowserTab) -> List<Text> {
  [remark_field, "How many"]
    .filter(field => tab.is_visible(field))
    .map(field => tab.value(field))
    .filter(text => not text.is_empty())
}

fn type_two_years(tab: BrowserTab) {
  tab.type(remark_field, "she was two at the flood")
  tab.click(has_a_gap)
  tab.type("How many", "2")
}

test "typing for the flood doesn't come back under a family event that has become the next question" {
  play_with_example_case((_, ann, id) => {
    tab = ann.open_tab("/cases/{id}")
    type_two_years(tab)
    tab.click("Add a family event")
    tab.type("Name", brother)
    tab.type("Month", "March")
    tab.type("Year", "1980")
    tab.type("Source", certificate)
    tab.click("Add")
    leave_and_return(tab, each(WayBack.all), () => {})
    expect question(tab) == "Was the birth before, during or after her brother's birth?"
    expect filled_in(tab) == [] and not tab.is_checked(has_a_gap)
    tab.click("Before")
    expect tab.texts(css(".clue strong, .clue q")) == ["Before her brother's birth"]
  })
}

test "typing isn't filled in once its question has been answered in another tab" {
  play_with_example_case((_, ann, id) => {
    tab = ann.open_tab("/cases/{id}")
    type_two_years(tab)
    leave_and_return(tab, each(WayBack.all), () => answer(ann, id, "the great flood", :after))
    expect question(tab) == "Was the birth before, during or after the ferry disaster?"
    expect filled_in(tab) == []
  })
}

test "typing comes back if its own question does" {
  play_with_example_case((_, ann, id) => {
    tab = ann.open_tab("/cases/{id}")
    type_two_years(tab)
    leave_and_return(tab, each(WayBack.all), () => {})
    tab.click("Before")
    expect shown_estimate(tab) == ["Aug 1976 – Aug 1977"]
    expect tab.texts(css(".clue q")) == ["she was two at the flood"]
  })
}

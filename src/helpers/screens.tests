// Reading a case's screen, and filling in its forms.
import test_tabs { BrowserTab, css }
import server/scenarios { TestClient, wait }
import ./requests { certificate, submit, take_back }

pub fn question(tab: BrowserTab) -> Text { tab.texts(css(".question h2")).join("") }

// What stands in place of the question once there's nothing left to ask.
pub const nothing_else = "Nothing else in the calendar can narrow this down."

pub fn shown_estimate(tab: BrowserTab) -> List<Text> { tab.texts(css(".runs li")) }

pub const has_a_gap = "They can say how long before or after"

// The question has a box of the same name as the dialog's.
pub fn tick_gap_in_dialog(tab: BrowserTab) { tab.click(css("dialog [type=checkbox]")) }

pub fn add_in_march(tab: BrowserTab, name: Str, year: Str) {
  tab.click("Add a family event")
  tab.type("Name", name)
  tab.type("Month", "March")
  tab.type("Year", year)
  tab.type("Source", certificate)
  tab.click("Add")
}

// The attribute of each mark of this class in a lane, from left to right. The first lane is 1.
pub fn marks(tab: BrowserTab, lane: Int, class: Str, attribute: Str) -> List<Text> {
  track = ".lane:nth-child({lane + 1}) .track"
  var found = List<Text>()
  for position in 1..=tab.count(css("{track} > *")) {
    mark = css("{track} > .{class}:nth-child({position})")
    if tab.count(mark) == 1 { found.push(tab.attribute(mark, attribute) else "") }
  }

  found
}

// Sends the case, reads the review's warnings, and takes it back.
pub fn warnings(boss: TestClient, owner: TestClient, id: Str) -> List<Text> {
  submit(owner, id)
  shown = boss.open_tab("/cases/{id}").texts(css(".review .doubt"))
  take_back(owner, id)
  wait(15s)
  shown
}

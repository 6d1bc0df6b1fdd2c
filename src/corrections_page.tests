// What's typed in a correction's dialog is saved by its other buttons too, or else nothing is.
import test_tabs { BrowserTab, css }
import server/scenarios { TestClient }
import ../share/estimate { event }
import ../share/gaps { years }
import ./calendar { add_landmark, named, withdraw }
import ./cases { changes_to, estimate_of, look }
import ./example_calendar { play_with_example_case }
import ./family { add_event, certificate, dated, withdrawing }
import ./interview { answer }

with scenarios, test_tabs

const flood = "the great flood"

fn type_years(tab: BrowserTab, year: Str) {
  for field in ["Year", "Year it ended"] { tab.type(field, year) }
}

test "Restore and Withdraw save what's typed about an event, and a refusal changes nothing" {
  play_with_example_case((boss, ann, id) => {
    answer(ann, id, flood, :before, gap: years(2))
    withdraw(boss, flood)
    tab = boss.open_tab("/calendar")
    tab.click("Edit {flood}")
    type_years(tab, "1980")
    tab.click("Restore")
    expect estimate_of(ann, id) == ["Aug 1977 – Aug 1978"]

    tab.click("Edit {flood}")
    tab.type("Reminder (optional)", "The bridge fell.")
    tab.click("Withdraw")
    saved = named(ann, flood)
    expect saved.is_withdrawn and saved.cue == "The bridge fell."
    expect saved.timing.label() == "Aug – Sep 1980"
    expect estimate_of(ann, id) == ["Jan 1975 – Dec 1984"]

    tab.click("Edit {flood}")
    tab.type("Name", "the bazaar fire")
    type_years(tab, "1981")
    tab.click("Restore")
    expect tab.has_text(css("dialog"), "The calendar already has “the bazaar fire”.")
    expect tab.value("Name") == "the bazaar fire" and tab.value("Year it ended") == "1981"
    expect named(ann, flood) == saved
  })
}

test "a family event whose name the calendar has taken is renamed and restored in one press" {
  play_with_example_case((boss, ann, id) => {
    add_event(ann, id, dated("the wedding", "1980-03"))
    ann.send(withdrawing(ann, id))
    add_landmark(boss, event("the wedding", "1981-07", "1981-07"))
    tab = ann.open_tab("/cases/{id}")
    tab.click("Edit the wedding")
    tab.type("Name", "her aunt's wedding")
    tab.type("Year", "1981")
    tab.type("Source", "A card")
    tab.click("Restore")
    expect tab.texts(css(".family-events li")) == ["her aunt's wedding Mar 1981 · Source: A card"]
    expect changes_to(ann, id)[2..] == [
      "Corrected the family event “the wedding”: the name from “the wedding” to “her aunt's wedding”; the dates from Mar 1980 to Mar 1981; the source from “{certificate}” to “A card”",
      "Restored the family event “her aunt's wedding”, Mar 1981, with the source “A card”",
    ]
  })
}

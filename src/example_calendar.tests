import test_tabs { css }
import server/scenarios
import ./helpers/accounts { registrar, supervisor }
import ./helpers/calendars { about_the_ferry, about_the_great_flood, three_decembers }
import ./helpers/screens { question, shown_estimate }
import ./main { play }

test "only a supervisor loads the example, and only into an empty calendar"
    with scenarios, test_tabs {
  play(() => {
    (boss, loading) = (supervisor(), Server.example_calendar.load())
    expect registrar("ann").send(loading) fails e and e.kind is :forbidden
    tab = boss.open_tab("/")
    tab.click("Begin with the calendar")
    tab.click("Load an example calendar")
    tab.click("Load it")
    expect tab.count(css(".seasons li")) == 6 and tab.count(css(".dates")) == 16
    expect boss.send(loading) fails e and e.message.contains("an empty calendar")
  })
}

test "the example in README.md runs as shown" with scenarios, test_tabs {
  play(() => {
    tab = supervisor().open_tab("/")
    for button in ["Calendar", "Load an example calendar", "Load it", "Cases", "Open a case"] {
      tab.click(button)
    }

    tab.type("Person's name", "Mina Das")
    tab.type("Earliest year", "1975")
    tab.type("Latest year", "1984")
    tab.click("Begin the interview")
    for (asked, reply) in [
      ("Was the birth before, during or after the great flood?", "After"),
      ("Was the birth before, during or after the ferry disaster?", "Before"),
      ("Was the birth during the cold fogs?", "During"),
      ("Was the birth during the rice harvest?", "During"),
    ] {
      expect question(tab) == asked
      tab.click(reply)
    }

    expect shown_estimate(tab) == three_decembers
    for asked in [about_the_great_flood, about_the_ferry] {
      expect question(tab) == asked
      tab.type("How many", "1")
      tab.click("Save the gap")
    }

    for button in ["Send for approval", "Approve", "Approve for good"] { tab.click(button) }
    expect tab.is_visible("Approved estimate") and tab.is_visible("December 1980")
  })
}

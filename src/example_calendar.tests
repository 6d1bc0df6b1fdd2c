import test_tabs { css }
import server/scenarios
import ./helpers/accounts { registrar, supervisor }
import ./main { play }

test "only a supervisor loads the example, and only into an empty calendar"
    with scenarios, test_tabs {
  play(() => {
    (boss, loading) = (supervisor(), Server.example_calendar.load())
    expect registrar("ann").send(loading) fails e and e.kind is :forbidden
    tab = boss.open_tab("/")
    tab.click("Begin with the calendar")
    tab.click("Load an example calendar")
    tab.click("Load it")
    expect tab.count(css(".seasons li")) == 6 and tab.count(css(".dates")) == 16
    expect boss.send(loading) fails e and e.message.contains("an empty calendar")
  })
}

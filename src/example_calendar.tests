import test_tabs { css }
import server/scenarios { TestClient }
import ./cases { open_case }
import ./helpers/accounts { registrar, supervisor }
import ./main { play }

// Gives the scene the example calendar, the supervisor, the registrar Ann, and the id of her case
// for 1975 to 1984.
pub fn play_with_example_case(scene: fn(TestClient, TestClient, Text)) {
  play(() => {
    (boss, ann) = (supervisor(), registrar("ann"))
    boss.send(Server.example_calendar.load())
    scene(boss, ann, open_case(ann))
  })
}

test "only a supervisor loads the example, and only into an empty calendar"
    with scenarios, test_tabs {
  play(() => {
    (boss, loading) = (supervisor(), Server.example_calendar.load())
    expect registrar("ann").send(loading) fails e and e.kind is :forbidden
    tab = boss.open_tab("/")
    tab.click("Begin with the calendar")
    tab.click("Load an example calendar")
    tab.click("Load it")
    expect tab.count(css(".seasons li")) == 6 and tab.count(css(".dates")) == 16
    expect boss.send(loading) fails e and e.message.contains("an empty calendar")
  })
}

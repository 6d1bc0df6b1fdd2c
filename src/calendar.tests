import test_tabs
import server/scenarios { anonymous }
import ./account { registrar }
import ./main { play }

test "a new district's calendar is empty, and a visitor can't read it" with scenarios, test_tabs {
  play(() => {
    expect registrar("ann").open_tab("/").is_visible("The calendar is empty.")
    expect anonymous().send(Server.calendar.list()) fails e and e.kind is :signed_out
  })
}

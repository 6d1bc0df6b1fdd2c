import test_tabs { css }
import server/scenarios { anonymous, becomes_true }
import ../share/samples { event, season }
import ./helpers/accounts { registrar, supervisor }
import ./helpers/requests { add_landmark, correct_to, named, withdraw }
import ./main { play }

test "a new district's calendar is empty, and a visitor can't read it" with scenarios, test_tabs {
  play(() => {
    expect registrar("ann").open_tab("/calendar").is_visible("The calendar is empty.")
    expect anonymous().send(Server.calendar.list()) fails e and e.kind is :signed_out
  })
}

test "a registrar reads the calendar, but can't change it" with scenarios {
  play(() => {
    ann = registrar("ann")
    add_landmark(supervisor(), event("the flood", "1978-08", "1978-09"))
    expect add_landmark(ann, season("the rains", 5, 8)) fails e and e.kind is :forbidden
    expect correct_to(ann, event("the flood", "1979-08", "1979-08")) fails e
      and e.kind is :forbidden
    expect withdraw(ann, "the flood") fails e and e.kind is :forbidden
    expect named(ann, "the flood").timing.label() == "Aug – Sep 1978"
  })
}

test "an event can't be in the future, or turn into a season" with scenarios {
  play(() => {
    boss = supervisor()
    add_landmark(boss, event("the fair", "2027-03", "2027-03"))
    expect correct_to(boss, event("the fair", "2027-03", "2027-04")) fails e
      and e.message == "An event can't be in the future."
    expect correct_to(boss, season("the fair", 2, 2)) fails e
      and e.message.starts_with("An event can't become a season")
  })
}

test "two landmarks that are in use never share a name" with scenarios {
  play(() => {
    boss = supervisor()
    add_landmark(boss, event("the flood", "1978-08", "1978-09"))
    twin = event("The  Flood ", "1988-08", "1988-08")
    expect add_landmark(boss, twin) fails e and e.message.starts_with("The calendar already has")
    withdraw(boss, "the flood")
    add_landmark(boss, twin)
    expect withdraw(boss, "the flood", is_withdrawn: false) fails e
      and e.message.starts_with("The calendar already has")
  })
}

test "a name that's pasted with a no-break space is still the same name" with scenarios {
  play(() => {
    boss = supervisor()
    add_landmark(boss, event("the flood", "1978-08", "1978-09"))
    expect add_landmark(boss, event("the\u{a0}flood", "1978-08", "1978-09")) fails e
      and e.message.starts_with("The calendar already has")
  })
}

test "a screen that's out of date can't undo a correction, or withdraw it unseen" with scenarios {
  play(() => {
    boss = supervisor()
    add_landmark(boss, event("the flood", "1978-08", "1978-09"))
    stale = Listing.of_landmark(named(boss, "the flood"))
    correct_to(boss, event("the flood", "1979-08", "1979-08"))
    change = Edit.of(stale.details, Details { ..stale.details, cue: "The bridge fell." })
    expect boss.send(Server.calendar.correct(stale.id, change)) fails e
      and e.code == "changed_elsewhere"
    untouched = Edit.of(stale.details, stale.details)
    expect boss.send(Server.calendar.set_withdrawn(Seen.of(stale), true, untouched)) fails e
      and e.code == "changed_elsewhere"
  })
}

// ## Through the page

test "a supervisor adds an event, is told of a mistake, and corrects it" with scenarios, test_tabs {
  play(() => {
    boss = supervisor()
    add_landmark(boss, event("the new road", "1983-04", "1983-04"))
    (tab, anns_tab) = (boss.open_tab("/calendar"), registrar("ann").open_tab("/calendar"))
    tab.click("Add an event or season")
    tab.click("A dated event")
    tab.type("Name", "the flood")
    tab.type("Month", "August")
    tab.type("Year", "1978")
    tab.click("It went on into a later month")
    tab.type("Month it ended", "January")
    tab.type("Year it ended", "1978")
    tab.click("Add")
    expect tab.is_visible("An event can't end before it begins.")
    tab.type("Year it ended", "1979")
    tab.click("Add")
    expect tab.texts(css(".dates")) == ["Aug 1978 – Jan 1979", "Apr 1983"]

    tab.click("Edit the flood")
    tab.click("It went on into a later month")
    tab.type("Year", "1988")
    tab.click("Save")
    expect becomes_true(15s, () => anns_tab.texts(css(".dates")) == ["Apr 1983", "Aug 1988"])
    expect not anns_tab.is_visible("Edit the flood")
      and not anns_tab.is_visible("Add an event or season")
  })
}

test "a season is drawn over the new year, and can be withdrawn" with scenarios, test_tabs {
  play(() => {
    tab = supervisor().open_tab("/calendar")
    tab.click("Add an event or season")
    tab.click("A yearly season")
    tab.type("Name", "the harvest")
    tab.type("First month", "November")
    tab.type("Last month", "October")
    tab.click("Add")
    expect tab.has_text(css("dialog"), "A season can't fill the whole year.")
    tab.type("Last month", "January")
    tab.click("Add")
    expect tab.texts(css(".in-season")) == ["Jan", "Nov", "Dec"]

    for verb in ["Withdraw", "Restore"] {
      tab.click("Edit the harvest")
      tab.click(verb)
      expect tab.is_visible("Withdrawn") == (verb == "Withdraw")
    }
  })
}

test "the years that have an event in use are marked, up to this one" with scenarios, test_tabs {
  play(() => {
    boss = supervisor()
    add_landmark(boss, season("the rains", 5, 8))
    expect not boss.open_tab("/calendar").is_visible("Years with an event")
    add_landmark(boss, event("the drought", "2013-11", "2015-02"))
    add_landmark(boss, event("the fair", "2027-01", "2027-01"))
    add_landmark(boss, event("the fire", "2001-06", "2001-06"))
    withdraw(boss, "the fire")
    tab = boss.open_tab("/calendar")
    expect tab.texts(css(".years .covered")) == ["2013", "2014", "2015", "2027"]
    expect tab.count(css(".years li")) == 18  // 2010 to 2027
  })
}

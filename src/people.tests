import test_tabs { BrowserTab, css }
import server/scenarios { anonymous, checkpoint }
import ./helpers/accounts { id_of, invited, mailed_code, signed_in }
import ./main { play }
import ./people
import ./reset

fn manage_ann(office: BrowserTab, choice: Str) {
  office.click("Manage ann@example.com")
  office.click(choice)
}

test "a supervisor invites another, demotes them, and disables them" with scenarios, test_tabs {
  play(() => {
    (office, since) = (signed_in("admin").open_tab("/account"), checkpoint())
    office.click("People")
    office.click("Invite someone")
    office.type("Their name", "ann")
    office.type("Their email", "ann@example.com")
    office.type("Their role", "supervisor")
    office.click("Invite")
    anonymous().send(Server.reset.set_password(mailed_code("ann", since), "a-password"))

    ann = signed_in("ann")
    expect ann.send(Server.people.list()).size == 2
    manage_ann(office, "Make them a registrar")
    expect ann.send(Server.people.list()) fails e and e.kind is :forbidden
    manage_ann(office, "Disable their account")
    expect ann.send(Server.people.list()) fails e and e.kind is :signed_out
    expect office.texts(css(".role")) == ["registrar", "supervisor"]
    expect office.texts(css(".standing")) == ["disabled", "active"]
  })
}

test "an invitation is corrected, sent again and withdrawn" with scenarios, test_tabs {
  play(() => {
    (boss, since) = (signed_in("admin"), checkpoint())
    boss.send(Server.people.invite("An Roy", "ann@example.com", :registrar))
    first_code = mailed_code("ann", since)
    office = boss.open_tab("/people")
    manage_ann(office, "Correct their name")
    office.type("Their name", "Ann Roy")
    office.click("Save")

    later = checkpoint()
    manage_ann(office, "Send a new link")
    expect mailed_code("ann", later) != first_code
    expect office.texts(css(".identity strong")) == ["Ann Roy", "Supervisor"]
    expect office.texts(css(".standing")) == ["invited", "active"]
    manage_ann(office, "Withdraw the invitation")
    expect office.texts(css(".identity strong")) == ["Supervisor"]
  })
}

test "a registrar can't invite anyone, or change an account" with scenarios {
  play(() => {
    ((ann, ann_id), (_, bo_id)) = (invited("ann"), invited("bo"))
    for call in [
      Server.people.invite("cy", "cy@example.com", :registrar),
      Server.people.set_role(ann_id, :supervisor),
      Server.people.set_disabled(bo_id, true),
    ] {
      expect ann.send(call) fails e and e.kind is :forbidden
    }

    renaming = Server.people.rename(ann_id, Edit.of("ann", "Supervisor"))
    expect ann.send(renaming) fails e and e.kind is :forbidden
  })
}

test "a supervisor can disable another, even the first, but not themselves" with scenarios {
  play(() => {
    ((ann, ann_id), first) = (invited("ann", :supervisor), signed_in("admin"))
    ann.send(Server.people.set_disabled(id_of(ann, "admin"), true))
    expect first.send(Server.people.list()) fails e and e.kind is :signed_out
    expect ann.send(Server.people.set_disabled(ann_id, true)) fails e and e.kind is :forbidden
  })
}

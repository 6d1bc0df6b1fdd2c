// What becomes of the invitations that a supervisor sent, once they're no longer one.
import calls
import server/scenarios { TestClient, anonymous, checkpoint, wait }
import ./account { mailed_code, signed_in, supervisor }
import ./main { play }
import ./people { id_of, invited }
import ./reset
import ./roles { Role }

with scenarios

// Returns the code in their link.
fn send_link(boss: TestClient, name: Str, role: Role) -> Text {
  since = checkpoint()
  boss.send(Server.people.invite(name, "{name}@example.com", role))
  mailed_code(name, since)
}

fn is_accepted(code: Str) -> Bool {
  anonymous().post_call(Server.reset.set_password(code, "a-password")).status() == 200
}

fn listed(boss: TestClient) -> List<Text> {
  boss.send(Server.people.list()).map(person => Text(person.name)).sorted()
}

fn dismissing(id: Str, by_disabling: Bool) -> calls.ExportCall<()> {
  if by_disabling {
    Server.people.set_disabled(id, true)
  } else {
    Server.people.set_role(id, :registrar)
  }
}

fn reinstate(boss: TestClient, id: Str) {
  boss.send(Server.people.set_disabled(id, false))
  boss.send(Server.people.set_role(id, :supervisor))
}

test "a supervisor who has been dismissed can't get back in by a link that they sent" {
  play(() => {
    (boss, (b, b_id)) = (supervisor(), invited("b", :supervisor))
    code = send_link(b, "c", :supervisor)
    boss.send(dismissing(b_id, each(true, false)))
    expect not is_accepted(code)
  })
}

test "dismissing a supervisor ends just the unaccepted invitations that they last sent" {
  play(() => {
    (boss, (b, b_id), role) = (supervisor(), invited("b", :supervisor), each(Role.all))
    [c, _, e] = ["c", "d", "e"].map(name => send_link(b, name, role)) else never
    d = send_link(boss, "d", role)
    expect is_accepted(e)
    boss.send(dismissing(b_id, each(true, false)))
    if each(true, false) { reinstate(boss, b_id) }
    expect listed(boss) == ["Supervisor", "b", "d", "e"] and not is_accepted(c)

    wait(11m)  // Nobody is sent two links within ten minutes.
    since = checkpoint()
    anonymous().send(Server.reset.send_link("c@example.com"))
    wait(1m)
    expect since.outgoing_calls("MAIL c@example.com").is_empty()
    expect is_accepted(d) and signed_in("e").send(Server.account.my_name()) == "e"
  })
}

// What becomes of the invitations that a supervisor sent, once they're no longer one.
import calls
import tasks
import test_tabs { css }
import server/scenarios { TestClient, anonymous, checkpoint, wait }
import ./account
import ./helpers/accounts { id_of, invited, mailed_code, signed_in, supervisor }
import ./main { play }
import ./people
import ./reset
import ./roles { Role }

with scenarios

// Returns the code in their link.
fn send_link(boss: TestClient, name: Str, role: Role) -> Text {
  since = checkpoint()
  boss.send(Server.people.invite(name, "{name}@example.com", role))
  mailed_code(name, since)
}

fn is_accepted(code: Str) -> Bool {
  anonymous().post_call(Server.reset.set_password(code, "a-password")).status() == 200
}

fn listed(boss: TestClient) -> List<Text> {
  boss.send(Server.people.list()).map(person => Text(person.name)).sorted()
}

fn dismissing(id: Str, by_disabling: Bool) -> calls.ExportCall<()> {
  if by_disabling {
    Server.people.set_disabled(id, true)
  } else {
    Server.people.set_role(id, :registrar)
  }
}

fn reinstate(boss: TestClient, id: Str) {
  boss.send(Server.people.set_disabled(id, false))
  boss.send(Server.people.set_role(id, :supervisor))
}

test "a supervisor who has been dismissed can't get back in by a link that they sent" {
  play(() => {
    (boss, (b, b_id)) = (supervisor(), invited("b", :supervisor))
    code = send_link(b, "c", :supervisor)
    boss.send(dismissing(b_id, each(true, false)))
    expect not is_accepted(code)
  })
}

test "dismissing a supervisor ends just the unaccepted invitations that they last sent" {
  play(() => {
    (boss, (b, b_id), role) = (supervisor(), invited("b", :supervisor), each(Role.all))
    [c, _, e] = ["c", "d", "e"].map(name => send_link(b, name, role)) else never
    d = send_link(boss, "d", role)
    expect is_accepted(e)
    boss.send(dismissing(b_id, each(true, false)))
    if each(true, false) { reinstate(boss, b_id) }
    expect listed(boss) == ["Supervisor", "b", "d", "e"] and not is_accepted(c)

    wait(11m)  // Nobody is sent two links within ten minutes.
    since = checkpoint()
    anonymous().send(Server.reset.send_link("c@example.com"))
    wait(1m)
    expect since.outgoing_calls("MAIL c@example.com").is_empty()
    expect is_accepted(d) and signed_in("e").send(Server.account.my_name()) == "e"
  })
}

type Host = a | b
type Guest = c | d

type Move =
  | send(Host, Guest, Role)
  | accept(Guest)
  | withdraw(Guest)
  | confirm(Host)
  | dismiss(Host, by_disabling: Bool)

type Moves = List<Move> where it.size <= 12

test "just those people are left whose last inviter stayed until they accepted" (moves: Moves) {
  set_time_limit(3m)
  play(() => {
    boss = supervisor()
    var hosts = Host.all.map(host => invited(host.name, :supervisor))
    var joined: List<Text> = ["Supervisor", "a", "b"]
    var pending = Map<Guest, Host>(), newest_codes = Map<Guest, Text>()

    // Few drawn lists would dismiss anyone who had an invitation out.
    opening: List<Move> = [:send(:a, :c, :supervisor), :send(:b, :d, :registrar)]
    for move in opening + moves + [:dismiss(:a, true)] {
      match move {
        :send(host, guest, role) => if not joined.has(guest.name) {
          newest_codes[guest] = send_link(hosts[Int(host)].0, guest.name, role)
          pending[guest] = host
        }
        :accept(guest) => if newest_codes.get(guest) is some(code) {
          expect is_accepted(code) == pending.has(guest)
          if pending.swap_remove(guest) is not none { joined.push(guest.name) }
        }
        :withdraw(guest) => if pending.swap_remove(guest) is not none {
          boss.send(Server.people.withdraw(id_of(boss, guest.name)))
        }
        :confirm(host) => reinstate(boss, hosts[Int(host)].1)
        :dismiss(host, by_disabling) => {
          boss.send(dismissing(hosts[Int(host)].1, by_disabling))
          pending.retain((_, sender) => sender != host)
          reinstate(boss, hosts[Int(host)].1)
          hosts[Int(host)].0 = signed_in(host.name)
        }
      }

      expect listed(boss) == (joined + pending.keys().map(guest => Text(guest.name))).sorted()
    }

    for guest, code in newest_codes { expect is_accepted(code) == pending.has(guest) }
  })
}

test "an invitation can't be saved from a dismissal by disabling it first" {
  play(() => {
    (boss, (b, b_id)) = (supervisor(), invited("b", :supervisor))
    _ = send_link(b, "c", :supervisor)
    b.send(Server.people.set_disabled(id_of(b, "c"), true))
    boss.send(dismissing(b_id, each(true, false)))
    expect listed(boss) == ["Supervisor", "b"]
  })
}

test "when a dismissal races an invitation and an acceptance, only an accepted one is left" {
  play(() => {
    (boss, (b, b_id)) = (supervisor(), invited("b", :supervisor))
    racing = [
      (anonymous(), Server.reset.set_password(send_link(b, "c", :supervisor), "a-password")),
      (copy b, Server.people.invite("d", "d@example.com", :supervisor)),
      (copy boss, dismissing(b_id, each(true, false))),
    ]

    simulate(only: [], () => {
      saved = tasks.map_index(3, i => racing[i].0.post_call(racing[i].1).status() == 200)
      expect saved[2] and listed(boss).has("c") == saved[0] and not listed(boss).has("d")
    })
  })
}

test "People says beforehand which invitations will be withdrawn" with test_tabs {
  (choice, yes) =
    each(("Disable their account", "Disable"), ("Make them a registrar", "Change their role"))
  play(() => {
    (boss, (b, _)) = (supervisor(), invited("b", :supervisor))
    codes = ["c", "d", "e"].map(name => send_link(b, name, :registrar))
    _ = send_link(boss, "d", :registrar)
    expect is_accepted(codes[2])
    office = boss.open_tab("/people")
    expect office.has_text(css("main"), "or making them a registrar, withdraws their unaccepted")
    for button in ["Cancel", yes] {
      expect listed(boss).has("c")
      office.click("Manage b@example.com")
      office.click(choice)
      expect office.is_visible("This withdraws their unaccepted invitations, to c@example.com.")
      office.click(button)
    }

    expect office.texts(css(".identity strong")) == ["b", "d", "e", "Supervisor"]
  })
}

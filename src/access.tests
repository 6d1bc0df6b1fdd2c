import calls { Edit, Seen }
import server/access_test { Customer }
import server/request_search
import server/scenarios { TestClient, anonymous }
import server/two_worlds
import ../share/case_details { PersonName }
import ../share/estimate { event }
import ./account { registrar, signed_in, supervisor }
import ./calendar { correct_to, named, withdraw }
import ./case_view { Basis }
import ./cases { as_seen, born_between, open_case }
import ./interview { Response, answer, answering, play_with_calendar }
import ./main { play }
import ./people { invited }
import ./review

with scenarios

// This fails if a registrar can see or change another's case, or use what's only for a supervisor.
// It finds each export by itself.
test "each route keeps users apart" {
  set_time_limit(5m)
  access_test.run(play_with_calendar, set_up_users, [
    :shared("/_calls/reset/*"),
    :shared("/_calls/calendar/list"),
  ])
}

// Each seed takes half a minute, so this tries two of the 128.
test "no request breaks a rule or panics" {
  set_time_limit(10m)
  request_search.run(play_with_calendar, each(0, 1), set_up_users)
}

// The next tests play a scene twice, changing only a secret, and fail if any route then sends an
// outsider something different.
test "only a supervisor can tell what a registrar's email address is" {
  set_time_limit(5m)
  two_worlds.run(play, worlds => {
    (admin, (bo, _)) = (signed_in("admin"), invited("bo"))
    _ = worlds.secretly_either(
      owner: admin,
      outsiders: [bo, anonymous()],
      () => admin.post_call(Server.people.invite("Ann", "ann@example.com", :registrar)),
      () => admin.post_call(Server.people.invite("Ann", "amy@example.com", :registrar)),
    )
  })
}

// A registrar can tell how many cases the district has, by the numbers that their own are given.
test "another registrar can't tell whom a case is about, or what its years are" {
  set_time_limit(5m)
  two_worlds.run(play_with_calendar, worlds => {
    (ann, bo) = (registrar("ann"), registrar("bo"))
    id = open_case(ann)
    (guess, saved) = (as_seen(ann, id), born_between(1975, 1984))
    correcting = Server.cases.correct(id, Edit.of(saved, born_between(1960, 1990, "Asha Roy")))
    _ = worlds.secretly(owner: ann, outsiders: [bo, anonymous()], () => ann.post_call(correcting))
    try_to_move(bo, guess)
  })
}

test "another registrar can't tell that a question has been answered" {
  set_time_limit(5m)
  two_worlds.run(play_with_calendar, worlds => {
    (ann, bo) = (registrar("ann"), registrar("bo"))
    id = open_case(ann)
    (guess, recording) = (as_seen(ann, id), answering(ann, id, "the flood", :after))
    _ = worlds.secretly(owner: ann, outsiders: [bo, anonymous()], () => ann.post_call(recording))
    try_to_move(bo, guess)
  })
}

// In the tests above, the case exists in both worlds.
test "another registrar can't tell whether a case still exists" {
  play(() => {
    (ann, bo) = (registrar("ann"), registrar("bo"))
    id = open_case(ann)
    while_there = bo.post_call(Server.cases.get(id))
    ann.send(Server.cases.delete(as_seen(ann, id)))
    once_gone = bo.post_call(Server.cases.get(id))
    expect while_there.status() == 404 and once_gone.status() == 404
    expect while_there.body == once_gone.body
  })
}

// The guess is right in just one of the two worlds, and the refusals mustn't say which.
fn try_to_move(outsider: TestClient, guess: Seen<Basis>) {
  _ = open_case(outsider, "Ravi Sen")
  (id, flood, said) = (guess.value.id, named(outsider, "the flood").id, Response { reply: :after })
  _ = outsider.post_call(Server.interview.change(id, flood, Edit.of(said, Response {
    reply: :before,
  })))

  for call in [
    Server.interview.remove(id, flood, Seen.of(said)),
    Server.review.submit(guess),
    Server.review.take_back(guess),
    Server.review.send_back(guess, "No."),
    Server.review.approve(guess),
    Server.review.hand_over(guess, ""),
    Server.cases.delete(guess),
  ] {
    _ = outsider.post_call(call)
  }
}

// This is called for each of two registrars, on one server.
fn set_up_users(name: Str) -> Customer {
  ((user, user_id), signed_out, boss) = (invited(name), registrar("old-{name}"), supervisor())
  expect signed_out.post("/_calls/sign_out", "").status() == 204
  (leaver, leaver_id) = invited("left-{name}", :supervisor)
  child = PersonName.of("Child of {name}") else panic("not a name")
  work_on_cases(user, child)
  supervise(boss, user, child)
  boss.send(Server.review.hand_over(as_seen(boss, open_case(leaver, child)), user_id))
  Customer {
    people: [user],
    staff: [copy boss],
    staff_only: [
      "/_calls/people/*",
      "/_calls/account/rename",
      "/_calls/example_calendar/*",
      "/_calls/calendar/* except /_calls/calendar/list",
      "/_calls/review/* except /_calls/review/submit /_calls/review/take_back",
    ],
    refused: [(signed_out, "/_calls/account/my_name")],
    leavers: [(leaver, boss.new_call(Server.people.set_disabled(leaver_id, true)))],
  }
}

// This and `supervise` send each route a request that works, and leave a case at each stage.
fn work_on_cases(owner: TestClient, name: PersonName) {
  owner.send(Server.cases.delete(as_seen(owner, open_case(owner, name))))

  id = open_case(owner, name)
  widening = Edit.of(born_between(1975, 1984, name), born_between(1970, 1984, name))
  _ = owner.send(Server.cases.correct(id, widening))
  answer(owner, id, "the harvest", :not_during)
  answer(owner, id, "the flood", :after)
  (flood, second_thought) = (named(owner, "the flood").id, Response { reply: :before })
  changing = Edit.of(Response { reply: :after }, second_thought)
  _ = owner.send(Server.interview.change(id, flood, changing))
  owner.send(Server.interview.remove(id, flood, Seen.of(second_thought)))
  owner.send(Server.review.submit(as_seen(owner, id)))
  owner.send(Server.review.take_back(as_seen(owner, id)))
}

fn supervise(boss: TestClient, owner: TestClient, name: PersonName) {
  [_, sent_back, approved] = List.filled_by(3, _ => waiting_case(owner, name)) else never
  boss.send(Server.review.send_back(as_seen(boss, sent_back), "Ask about the harvest."))
  boss.send(Server.review.approve(as_seen(boss, approved)))
  correct_to(boss, event("the flood", "1979-07", "1979-09"))
  withdraw(boss, "the fire")
  withdraw(boss, "the fire", is_withdrawn: false)
}

fn waiting_case(owner: TestClient, name: PersonName) -> Text {
  id = open_case(owner, name)
  answer(owner, id, "the flood", :after)
  owner.send(Server.review.submit(as_seen(owner, id)))
  id
}

import calls { Edit, Seen }
import server/access_test { Customer }
import server/request_search
import server/scenarios { TestClient, anonymous }
import server/two_worlds
import ../share/case_details { PersonName }
import ../share/estimate { Reply }
import ../share/family_events { FamilyDetails }
import ../share/landmark_details { EventDates }
import ../share/landmarks { LandmarkName }
import ../share/samples { event, span, years }
import ./case_view { Basis }
import ./cases
import ./family
import ./helpers/accounts { invited, registrar, signed_in, supervisor }
import ./helpers/calendars { play_with_small_calendar }
import ./helpers/requests {
  about, add_event, add_landmark, answer, answer_about_event, answering, approve, as_seen,
  born_between, correct_to, correcting, dated, following_up, look, named, open_case, send_back,
  submit, take_back, withdraw, withdrawing,
}
import ./interview { Response }
import ./main { play }
import ./people
import ./review
import ./roles { Role }

with scenarios

// This fails if a registrar can see or change another's case, or use what's only for a supervisor.
// It finds each export by itself.
test "each route keeps users apart" {
  set_time_limit(5m)
  access_test.run(play_with_small_calendar, set_up_users, [
    :shared("/_calls/reset/*"),
    :shared("/_calls/calendar/list"),
  ])
}

// Each seed takes some minutes, so this tries two of the 128.
test "no request breaks a rule or panics" {
  set_time_limit(40m)
  request_search.run(play_with_small_calendar, each(0, 1), set_up_users)
}

// The next tests play a scene twice, changing only a secret, and fail if any route then sends an
// outsider something different.
test "only a supervisor can tell what a registrar's email address is" {
  set_time_limit(5m)
  two_worlds.run(play, worlds => {
    (admin, (bo, _)) = (signed_in("admin"), invited("bo"))
    _ = worlds.secretly_either(
      owner: admin,
      outsiders: [bo, anonymous()],
      () => admin.post_call(Server.people.invite("Ann", "ann@example.com", :registrar)),
      () => admin.post_call(Server.people.invite("Ann", "amy@example.com", :registrar)),
    )
  })
}

// A registrar can tell how many cases the district has, by the numbers that their own are given.
test "another registrar can't tell whom a case is about, or what its years are" {
  set_time_limit(5m)
  two_worlds.run(play_with_small_calendar, worlds => {
    (ann, bo) = (registrar("ann"), registrar("bo"))
    id = open_case(ann)
    (guess, saved) = (as_seen(ann, id), born_between(1975, 1984))
    widening = Server.cases.correct(id, Edit.of(saved, born_between(1960, 1990, "Asha Roy")))
    _ = worlds.secretly(owner: ann, outsiders: [bo, anonymous()], () => ann.post_call(widening))
    try_to_move(bo, guess)
  })
}

test "another registrar can't tell that a question has been answered" {
  set_time_limit(5m)
  two_worlds.run(play_with_small_calendar, worlds => {
    (ann, bo) = (registrar("ann"), registrar("bo"))
    id = open_case(ann)
    (guess, recording) = (as_seen(ann, id), answering(ann, id, "the flood", :after))
    _ = worlds.secretly(owner: ann, outsiders: [bo, anonymous()], () => ann.post_call(recording))
    try_to_move(bo, guess)
  })
}

test "another registrar can't tell that a family event has been added" {
  set_time_limit(5m)
  two_worlds.run(play_with_small_calendar, worlds => {
    (ann, bo) = (registrar("ann"), registrar("bo"))
    id = open_case(ann)
    (guess, adding) = (as_seen(ann, id), Server.family.add(id, dated("the wedding", "1976-02")))
    _ = worlds.secretly(owner: ann, outsiders: [bo, anonymous()], () => ann.post_call(adding))
    try_to_move(bo, guess)
  })
}

test "another registrar can't tell that a case has come to match their own" {
  set_time_limit(5m)
  two_worlds.run(play_with_small_calendar, worlds => {
    (ann, bo) = (registrar("ann"), registrar("bo"))
    (id, own) = (open_case(ann, "Asha Roy"), open_case(bo))
    (guess, saved) = (as_seen(ann, id), born_between(1975, 1984, "Asha Roy"))
    renaming = Server.cases.correct(id, Edit.of(saved, born_between(1975, 1984)))
    _ = worlds.secretly(owner: ann, outsiders: [bo, anonymous()], () => ann.post_call(renaming))
    _ = look(bo, own)
    try_to_move(bo, guess)
  })
}

// In the tests above, the case exists in both worlds.
test "another registrar can't tell whether a case still exists" {
  play(() => {
    (ann, bo) = (registrar("ann"), registrar("bo"))
    id = open_case(ann)
    while_there = bo.post_call(Server.cases.get(id))
    ann.send(Server.cases.delete(as_seen(ann, id)))
    once_gone = bo.post_call(Server.cases.get(id))
    expect while_there.status() == 404 and once_gone.status() == 404
    expect while_there.body == once_gone.body
  })
}

// The guess is right in just one of the two worlds, and the refusals mustn't say which.
fn try_to_move(outsider: TestClient, guess: Seen<Basis>) {
  own = open_case(outsider, "Ravi Sen")
  add_event(outsider, own, dated("the wedding", "1976-02"))
  wedding = look(outsider, own).basis.family_events[0]
  (id, flood, said) = (guess.value.id, named(outsider, "the flood").id, Response { reply: :after })
  _ = outsider.post_call(
    Server.interview.change(
      id,
      about(outsider, "the flood"),
      Edit.of(said, Response { reply: :before }),
    )
  )

  moving = Edit.of(wedding.details(), dated("the wedding", "1977-02"))
  _ = outsider.post_call(Server.family.correct(id, wedding.id, moving))
  _ = outsider.post_call(Server.family.set_withdrawn(id, Seen.of(wedding), true, moving))
  for call in [
    Server.interview.remove(id, flood, Seen.of(said)),
    following_up(outsider, id, "the flood", :after, none),
    Server.family.add(id, dated("the wedding", "1976-02")),
    Server.review.submit(guess),
    Server.review.take_back(guess),
    Server.review.send_back(guess, "No."),
    Server.review.approve(guess),
    Server.review.hand_over(guess, ""),
    Server.cases.delete(guess),
  ] {
    _ = outsider.post_call(call)
  }
}

// This is called for each of two registrars, on one server.
fn set_up_users(name: Str) -> Customer {
  ((user, user_id), boss) = (invited(name), supervisor())
  (signed_out, signed_out_id) = invited("old-{name}")
  expect signed_out.post("/_calls/sign_out", "").status() == 204
  (leaver, leaver_id) = invited("left-{name}", :supervisor)
  child = PersonName.of("Child of {name}") else panic("not a name")
  work_on_cases(user, child)
  supervise(boss, user, child)
  change_and_change_back(boss, signed_out_id)

  // Withdrawing it frees its name, so that the search can add it again.
  fair = LandmarkName.of("the fair of {name}") else panic("not a name")
  add_landmark(boss, event(fair, "1960-01", "1960-02"))
  withdraw(boss, fair)

  // The search doesn't replay what a leaver sends, so it needs a case of the supervisor's to hand
  // over.
  for giver in [copy boss, copy leaver] {
    boss.send(Server.review.hand_over(as_seen(boss, open_short_case(giver, child)), user_id))
  }

  Customer {
    people: [user],
    staff: [copy boss],
    staff_only: [
      "/_calls/people/*",
      "/_calls/account/rename",
      "/_calls/example_calendar/*",
      "/_calls/calendar/* except /_calls/calendar/list",
      "/_calls/review/* except /_calls/review/submit /_calls/review/take_back",
    ],
    refused: [(signed_out, "/_calls/account/my_name")],
    leavers: [(leaver, boss.new_call(Server.people.set_disabled(leaver_id, true)))],
  }
}

// This and `supervise` send each route a request that works, and leave a case at each stage.
fn work_on_cases(owner: TestClient, name: PersonName) {
  owner.send(Server.cases.delete(as_seen(owner, open_short_case(owner, name))))

  id = open_short_case(owner, name)
  widening = Edit.of(born_between(1979, 1979, name), born_between(1978, 1979, name))
  _ = owner.send(Server.cases.correct(id, widening))
  answer(owner, id, "the harvest", :not_during)
  answer(owner, id, "the flood", :after)
  change_in_turn(owner, id, "the harvest", [:not_during, :dont_know, :not_during])
  change_in_turn(owner, id, "the flood", [:after, :during, :after, :before])
  flood = named(owner, "the flood").id
  owner.send(Server.interview.remove(id, flood, Seen.of(Response { reply: :before })))
  answer(owner, id, "the fire", :after, gap: years(1, highest: 2))
  answer(owner, id, "the election", :before)
  (was, now) = (
    Response { reply: :after, gap: years(1, highest: 2) },
    Response { reply: :after, gap: years(1, highest: 3) },
  )
  _ = owner.send(Server.interview.change(id, about(owner, "the fire"), Edit.of(was, now)))
  owner.send(following_up(owner, id, "the election", :before, years(3, highest: 4)))
  add_event(owner, id, dated("the wedding", "1976-02"))
  answer_about_event(owner, id, :after)
  for last in ["1976-03", "1976-02"] {
    dates = EventDates.of_span(span("1976-02", last))
    _ = owner.send(correcting(owner, id, FamilyDetails { ..dated("the wedding", last), dates }))
    for is_withdrawn in [true, false] {
      _ = owner.send(withdrawing(owner, id, is_withdrawn: is_withdrawn))
    }
  }

  submit(owner, id)
  take_back(owner, id)
}

fn change_in_turn(owner: TestClient, id: Str, name: Str, replies: [Reply]) {
  asked = about(owner, name)
  for i in 1..replies.size {
    changing = Edit.of(Response { reply: replies[i - 1] }, Response { reply: replies[i] })
    _ = owner.send(Server.interview.change(id, asked, changing))
  }
}

fn supervise(boss: TestClient, owner: TestClient, name: PersonName) {
  [_, sent_back, approved] = List.filled_by(3, _ => waiting_case(owner, name)) else never
  send_back(boss, sent_back, "Ask about the harvest.")
  approve(boss, approved)
  correct_to(boss, event("the flood", "1979-07", "1979-09"))
}

// The search replays these after the set-up, and they only save if they find things as they were.
fn change_and_change_back(boss: TestClient, person_id: Text) {
  for month in ["1983-05", "1982-05"] { correct_to(boss, event("the election", month, month)) }
  for is_withdrawn in [true, false] { withdraw(boss, "the fire", is_withdrawn: is_withdrawn) }
  for role in [Role.supervisor, :registrar] { boss.send(Server.people.set_role(person_id, role)) }
  for is_disabled in [true, false] {
    boss.send(Server.people.set_disabled(person_id, is_disabled))
  }
}

fn waiting_case(owner: TestClient, name: PersonName) -> Text {
  id = open_short_case(owner, name)
  answer(owner, id, "the flood", :after)
  submit(owner, id)
  id
}

// A decision sends back each month of the estimate, and the search is slower for every one.
fn open_short_case(owner: TestClient, name: PersonName) -> Text {
  open_case(owner, name, from: 1979, to: 1979)
}

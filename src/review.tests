import tasks
import server/scenarios { TestClient, kill, start }
import ../share/case_details { Status }
import ../share/estimate { Clue }
import ../share/landmark_details { Details }
import ../share/samples { event, span, years }
import ./calendar
import ./cases
import ./helpers/accounts { invited, registrar }
import ./helpers/calendars { interview_and_submit, play_with_small_case, three_harvests }
import ./helpers/requests {
  about, add_event, answer, approve, as_seen, born_between, correct_to, dated, estimate_of,
  following_up, hand_over, look, named, submit, take_back, withdraw,
}
import ./interview { Response }
import ./people

fn expect_locked(owner: TestClient, id: Str, why: Str) {
  (flood, said) = (named(owner, "the flood").id, Response { reply: :after })
  changing = calls.Edit.of(said, Response { reply: :before })
  widening = calls.Edit.of(born_between(1975, 1984), born_between(1960, 1984))
  expect answer(owner, id, "the fire", :after) fails e and e.message == why
  expect owner.send(Server.interview.change(id, about(owner, "the flood"), changing)) fails e
    and e.message == why
  expect owner.send(Server.interview.remove(id, flood, Seen.of(said))) fails e and e.message == why
  expect owner.send(following_up(owner, id, "the flood", :after, none)) fails e and e.message == why
  expect owner.send(Server.cases.correct(id, widening)) fails e and e.message == why
  expect owner.send(Server.cases.delete(as_seen(owner, id))) fails e
    and e.message == "This case has been sent for approval before, so it's kept."
}

test "only a supervisor approves, and only once the case has been sent" with scenarios {
  play_with_small_case((boss, ann, id) => {
    expect submit(ann, id) fails e and e.message == "Ask at least one question first."
    expect approve(boss, id) fails e and e.message == "This case isn't awaiting approval."
    interview_and_submit(ann, id)
    seen = as_seen(ann, id)
    for call in [
      Server.review.approve(seen),
      Server.review.send_back(seen, "No."),
      Server.review.hand_over(seen, ""),
    ] {
      expect ann.send(call) fails e and e.message == "Only a supervisor can do that."
    }

    expect registrar("bo").send(Server.review.approve(seen)) fails e and e.kind is :not_found
    boss.send(Server.review.approve(seen))
    expect look(ann, id).status is :approved
  })
}

test "a waiting case is locked until its registrar takes it back" with scenarios {
  play_with_small_case((boss, ann, id) => {
    interview_and_submit(ann, id)
    expect_locked(ann, id, "This case is awaiting approval. Take it back to change it.")
    expect take_back(boss, id) fails e and e.kind is :forbidden
    take_back(ann, id)
    answer(ann, id, "the fire", :after)
  })
}

test "an approved estimate outlasts corrections, a restart and everyone's calls" with scenarios {
  play_with_small_case((boss, ann, id) => {
    interview_and_submit(ann, id)
    approve(boss, id)
    approved = look(ann, id).basis
    correct_to(boss, event("the flood", "1981-08", "1981-08"))
    withdraw(boss, "the harvest")
    kill()
    start([])

    why = "This case has been approved, so it can't be changed."
    expect_locked(ann, id, why)
    seen = Seen.of(approved)
    expect ann.send(Server.review.take_back(seen)) fails e and e.message == why
    for call in [
      Server.review.approve(seen),
      Server.review.send_back(seen, "No."),
      Server.review.hand_over(seen, ""),
    ] {
      expect boss.send(call) fails e and e.message == why
    }

    expect estimate_of(ann, id) == three_harvests and look(ann, id).basis == approved
  })
}

test "a supervisor can't approve what has changed since they looked" with scenarios {
  play_with_small_case((boss, ann, id) => {
    interview_and_submit(ann, id)
    stale = as_seen(boss, id)
    if each(true, false) {
      correct_to(boss, event("the flood", "1981-08", "1981-08"))
    } else {
      ann.send(Server.review.take_back(stale))
      _ = ann.send(
        Server.cases.correct(id, calls.Edit.of(born_between(1975, 1984), born_between(1981, 1984)))
      )
      submit(ann, id)
    }

    expect boss.send(Server.review.approve(stale)) fails e and e.code == "changed_elsewhere"
  })
}

test "an approval is refused if any part of what was shown isn't the case's" with scenarios {
  play_with_small_case((boss, ann, id) => {
    add_event(ann, id, dated("the wedding", "1974-02"))
    interview_and_submit(ann, id)
    real = look(boss, id).basis
    for shown in [
      Basis { ..real, details: born_between(1975, 1984, "Asha Roy") },
      Basis { ..real, range: span("1970-01", "1984-12") },
      Basis { ..real, family_events: [] },
      Basis { ..real, clues: [Clue { ..real.clues[0], gap: years(1) }] + real.clues[1..] },
      Basis { ..real, clues: real.clues[1..] },
      Basis { ..real, best_months: real.best_months[1..] },
      Basis { ..real, revision: real.revision - 1 },
    ] {
      expect boss.send(Server.review.approve(Seen.of(shown))) fails e
        and e.code == "changed_elsewhere"
    }

    boss.send(Server.review.approve(Seen.of(real)))
  })
}

test "when an approval races a taking back, just one of them happens" with scenarios {
  play_with_small_case((boss, ann, id) => {
    interview_and_submit(ann, id)
    seen = as_seen(ann, id)
    racing = [(copy boss, Server.review.approve(seen)), (copy ann, Server.review.take_back(seen))]
    simulate(only: [], () => {
      won = tasks.map_index(2, i => racing[i].0.post_call(racing[i].1).status() == 200)
      expect won[0] != won[1] and (look(ann, id).status is :approved) == won[0]
    })
  })
}

test "when an approval races a correction, it fixes what was shown or nothing" with scenarios {
  play_with_small_case((boss, ann, id) => {
    interview_and_submit(ann, id)
    flood = named(boss, "the flood")
    moving = calls.Edit.of(
      Details.of_landmark(flood),
      Details.of_landmark(event("the flood", "1981-08", "1981-08")),
    )
    (approving, correcting) =
      (Server.review.approve(as_seen(boss, id)), Server.calendar.correct(flood.id, moving))
    simulate(only: [], () => {
      saved = tasks.map_index(2, i => {
        reply = if i == 0 { boss.post_call(approving) } else { boss.post_call(correcting) }
        reply.status() == 200
      })

      expect saved[1] and look(ann, id).status == if saved[0] { Status.approved } else { :waiting }
      expect estimate_of(ann, id) == if saved[0] { three_harvests } else { ["Nov 1981 – Jan 1982"] }
    })
  })
}

test "an approval is saved once, even if the server crashes or its disk fails" with scenarios {
  set_time_limit(5m)
  play_with_small_case((boss, ann, id) => {
    interview_and_submit(ann, id)
    same_call = boss.with_header("idempotency-key", "approval")
    approving = Server.review.approve(as_seen(boss, id))
    _ = simulate(() => same_call.post_call(approving))
    same_call.send(approving)
    expect look(ann, id).history.count(line => line.what == "Approved the estimate") == 1
  })
}

test "a case that's handed over moves to someone who can sign in" with scenarios {
  play_with_small_case((boss, ann, id) => {
    (bo, (_, cy_id)) = (registrar("bo"), invited("cy"))
    boss.send(Server.people.set_disabled(cy_id, true))
    for nobody in [cy_id, "no such id"] {
      expect boss.send(Server.review.hand_over(as_seen(boss, id), nobody)) fails e
        and e.message == "Choose someone who can sign in."
    }

    hand_over(boss, id, to: "bo")
    answer(bo, id, "the flood", :after)
    expect look(ann, id) fails e and e.kind is :not_found
  })
}

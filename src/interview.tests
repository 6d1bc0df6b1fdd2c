import tasks
import server/scenarios
import ../share/samples { event }
import ./helpers/accounts { registrar }
import ./helpers/calendars { play_with_small_case }
import ./helpers/requests {
  about, answer, answering, correct_to, estimate_of, following_up, look, named, next_question,
  withdraw,
}

test "an open case follows corrections to the calendar" with scenarios {
  play_with_small_case((boss, ann, id) => {
    answer(ann, id, "the flood", :after)
    expect estimate_of(ann, id) == ["Sep 1979 – Dec 1984"]
    expect next_question(ann, id)?.name == "the election"
    correct_to(boss, event("the flood", "1983-07", "1983-07"))
    expect estimate_of(ann, id) == ["Jul 1983 – Dec 1984"]
    expect next_question(ann, id)?.name == "the harvest"
    withdraw(boss, "the flood")
    expect estimate_of(ann, id) == ["Jan 1975 – Dec 1984"]
  })
}

test "an answer has to suit a question that's still asked in those words" with scenarios {
  play_with_small_case((boss, ann, id) => {
    expect answer(ann, id, "the harvest", :before) fails e
      and e.message == "“Before” isn't an answer to that question."
    reworded = Asked { landmark_id: named(ann, "the fire").id, name: "the storm" }
    expect ann.send(Server.interview.record(id, reworded, Response { reply: :after })) fails e
      and e.message.contains("reworded or withdrawn")
    withdraw(boss, "the flood")
    expect answer(ann, id, "the flood", :after) fails e
      and e.message.contains("reworded or withdrawn")
  })
}

test "only a case's registrar records, changes or removes its answers" with scenarios {
  play_with_small_case((boss, ann, id) => {
    answer(ann, id, "the flood", :after)
    (flood, said) = (named(ann, "the flood").id, Response { reply: :after })
    changing = Server.interview.change(
      id,
      about(ann, "the flood"),
      Edit.of(said, Response { reply: :before }),
    )
    for (other, kind) in [
      (copy boss, calls.CallErrorKind.forbidden),
      (registrar("bo"), calls.CallErrorKind.not_found),
    ] {
      expect answer(other, id, "the fire", :after) fails e and e.kind == kind
      expect other.send(following_up(other, id, "the flood", :after, none)) fails e
        and e.kind == kind
      expect other.send(changing) fails e and e.kind == kind
      expect other.send(Server.interview.remove(id, flood, Seen.of(said))) fails e
        and e.kind == kind
    }
  })
}

test "an answer that's changed or removed stays in the history" with scenarios {
  play_with_small_case((boss, ann, id) => {
    answer(ann, id, "the fire", :after)
    answer(ann, id, "the flood", :after)
    flood = named(ann, "the flood").id
    (first, second) = (Response { reply: :after }, Response { reply: :before, remark: "her aunt" })
    _ = ann.send(Server.interview.change(id, about(ann, "the flood"), Edit.of(first, second)))
    expect estimate_of(ann, id) == ["Feb 1977 – Aug 1979"]
    expect ann.send(Server.interview.remove(id, flood, Seen.of(first))) fails e
      and e.code == "changed_elsewhere"
    ann.send(Server.interview.remove(id, flood, Seen.of(second)))
    expect estimate_of(ann, id) == ["Feb 1977 – Dec 1984"]
    expect look(boss, id).history.map(line => line.what) == [
      "Opened the case for Jan 1975 – Dec 1984",
      "Changed the answer about the flood from “After” to “Before” (her aunt)",
      "Removed the answer “Before” (her aunt) about the flood",
    ]
  })
}

test "of three answers that race to one question, just one is saved" with scenarios {
  play_with_small_case((_, ann, id) => {
    racing = [Reply.before, :during, :after].map(reply => answering(ann, id, "the flood", reply))
    simulate(only: [], () => {
      replies = tasks.map_index(racing.size, i => ann.post_call(racing[i]))
      expect replies.count(reply => reply.status() == 200) == 1
    })

    expect look(ann, id).basis.clues.size == 1
  })
}

import calls { Edit }
import tasks
import extra/data_table
import server/scenarios { TestClient, kill, start }
import ../share/case_details { CaseDetails, PersonName }
import ./cases
import ./helpers/accounts { registrar, signed_in }
import ./helpers/calendars { interview_and_submit, play_with_small_case, three_harvests }
import ./helpers/requests {
  answer, approve, as_seen, born_between, changes_to, estimate_of, hand_over, look, open_case,
  send_back,
}
import ./review

with scenarios

// The numbers of the matches that are listed, and how many there are in all.
fn matches_of(reader: TestClient, id: Str) -> (List<Int>, Int) {
  found = look(reader, id).matches
  (found.listed.map(row => row.number), found.count)
}

test "names are compared as those of events are, and other spellings don't match" {
  play_with_small_case((_, ann, id) => {
    for name in ["MINA DAS", " mina\u{a0}das ", "MinaDas", "Mi\u{200b}na Das"] {
      _ = open_case(ann, PersonName.of(name) else panic("not a name"))
    }

    for name in ["Mina Dass", "Mina Da", "Das Mina", "Meena Das", "\u{3164}"] {
      expect matches_of(ann, open_case(ann, PersonName.of(name) else panic("not a name")))
        == ([], 0)
    }

    expect matches_of(ann, id) == ([5, 4, 3, 2], 4)
  })
}

test "ranges have to share a month, and a correction to the years is followed" {
  play_with_small_case((_, ann, id) => {
    other = open_case(ann)
    for (from, to, count) in [
      (1970, 1974, 0), (1970, 1975, 1), (1980, 1980, 1), (1900, 2020, 1), (1984, 1990, 1),
      (1985, 1990, 0),
    ] {
      was = look(ann, other).basis.details
      now = CaseDetails { ..was, earliest_year: from, latest_year: to, informant: "Her uncle" }
      _ = ann.send(Server.cases.correct(other, Edit.of(was, now)))
      expect look(ann, id).matches.count == count and look(ann, other).matches.count == count
    }
  })
}

test "a match is the very row that the list has, whatever its status, with the approved first" {
  play_with_small_case((boss, ann, id) => {
    others = List.filled_by(5, _ => open_case(ann))
    for other in others[..4] { interview_and_submit(ann, other) }
    for i in [0, 2] { approve(boss, others[i]) }
    send_back(boss, others[1], "Ask about the fire.")
    answer(ann, others[4], "the harvest", :during)

    expect matches_of(ann, id) == ([4, 2, 6, 5, 3], 5)
    rows = ann.send(Server.case_list.list(data_table.Query {})).page.rows
    expect look(ann, id).matches.listed.all(row => rows.has(row))
  })
}

test "a registrar's matches are among their own cases, and follow a handover" {
  play_with_small_case((boss, ann, id) => {
    bo = registrar("bo")
    (own, others) = (open_case(ann), List.filled_by(6, _ => open_case(bo)))
    expect matches_of(ann, id) == ([2], 1) and matches_of(bo, others[0]) == ([8, 7, 6, 5, 4], 5)
    expect matches_of(boss, id) == ([8, 7, 6, 5, 4], 7)

    hand_over(boss, own, to: "bo")
    expect matches_of(ann, id) == ([], 0) and matches_of(bo, others[0]).1 == 6
  })
}

test "a match that comes after a case was shown doesn't stop it being sent or approved" {
  play_with_small_case((boss, ann, id) => {
    answer(ann, id, "the flood", :after)
    seen_by_ann = as_seen(ann, id)
    other = open_case(ann)
    interview_and_submit(ann, other)
    ann.send(Server.review.submit(seen_by_ann))

    seen_by_boss = as_seen(boss, id)
    approve(boss, other)
    boss.send(Server.review.approve(seen_by_boss))
    expect estimate_of(boss, id) == ["Sep 1979 – Dec 1984"]
    expect estimate_of(boss, other) == three_harvests
    expect changes_to(boss, id) == ["Sent it for approval", "Approved the estimate"]
  })
}

test "cases that are opened at once all open, and match each other after a restart" {
  play_with_small_case((_, ann, id) => {
    clients = [ann, registrar("bo"), registrar("cy")]
    opening = Server.cases.open(born_between(1975, 1984))
    simulate(only: [], () => {
      replies = tasks.map_index(clients.size, i => clients[i].post_call(opening))
      expect replies.all(reply => reply.status() == 200)
    })

    kill()
    start([])
    expect matches_of(signed_in("admin"), id) == ([4, 3, 2], 3)
  })
}

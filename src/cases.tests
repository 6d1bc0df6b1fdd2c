import server/scenarios { anonymous, kill, start, wait }
import ./helpers/accounts { registrar, signed_in, supervisor }
import ./helpers/requests { as_seen, born_between, estimate_of, look, open_case }
import ./main { play }

test "a case is seen by its registrar and the supervisor, and nobody else" with scenarios {
  play(() => {
    (ann, bo, boss) = (registrar("ann"), registrar("bo"), supervisor())
    id = open_case(ann)
    expect estimate_of(ann, id) == ["Jan 1975 – Dec 1984"] and look(boss, id).registrar == "ann"
    expect look(bo, id) fails e and e.kind is :not_found
    expect look(anonymous(), id) fails e and e.kind is :signed_out

    deleting = Server.cases.delete(as_seen(ann, id))
    expect bo.send(deleting) fails e and e.kind is :not_found
    expect boss.send(deleting) fails e and e.message == "Only this case's registrar can do that."
    ann.send(deleting)
    expect look(ann, id) fails e and e.kind is :not_found
    expect look(ann, open_case(ann)).number == 2
  })
}

test "a range runs forward, and stops at the month in which the case was opened" with scenarios {
  play(() => {
    ann = registrar("ann")
    expect open_case(ann, from: 1980, to: 1979) fails e
      and e.message == "The latest year can't be before the earliest."
    expect open_case(ann, from: 2020, to: 2028) fails e
      and e.message == "The birth can't be later than 2027."
    id = open_case(ann, from: 2027, to: 2027)
    expect estimate_of(ann, id) == ["Jan – Mar 2027"]

    kill()
    wait(24h * 40)
    start([])
    later = signed_in("ann")
    _ = later.send(
      Server.cases.correct(id, Edit.of(born_between(2027, 2027), born_between(2026, 2027)))
    )
    expect estimate_of(later, id) == ["Jan 2026 – Mar 2027"]
  })
}

test "a case is opened once, even if it's sent again after the server is killed" with scenarios {
  play(() => {
    same_call = registrar("ann").with_header("idempotency-key", "k1")
    id = open_case(same_call)
    kill()
    start([])
    expect open_case(same_call) == id
  })
}

test "a correction's line has the old and new value of just the details that changed"
    with scenarios {
  set_time_limit(2m)

  // A new detail won't compile until it's listed here.
  CaseDetails { name, birthplace, informant, earliest_year, latest_year } = born_between(1975, 1984)
  other = CaseDetails {
    name: each(name, "Rina Roy"),
    birthplace: each(birthplace, "Sonapur", ""),
    informant: each(informant, "aunt", ""),
    earliest_year: each(earliest_year, 1970),
    latest_year: each(latest_year, 1990),
  }

  play(() => {
    (ann, first) = (registrar("ann"), born_between(1975, 1984))
    id = ann.send(Server.cases.open(first))
    for (was, now) in [(copy first, copy other), (copy other, copy first)] {
      earlier_lines = look(ann, id).history.size
      _ = ann.send(Server.cases.correct(id, Edit.of(was, now)))
      added = look(ann, id).history[earlier_lines..].map(line => line.what)
      expect added.size == if was == now { 0 } else { 1 }
      line = added.join("")
      for i, old_value in as_written(was) {
        new_value = as_written(now)[i]
        if old_value == new_value {
          expect not line.contains(old_value)
        } else {
          expect line.contains("{detail_names[i]} from {old_value} to {new_value}")
        }
      }
    }
  })
}

const detail_names: List<Text> = ["name", "birthplace", "informant", "years"]

fn as_written(details: CaseDetails) -> List<Text> {
  texts: List<Text> = [details.name, details.birthplace, details.informant]
  texts.map(text => if text == "" { Text("(blank)") } else { "“{text}”" })
    + ["{details.earliest_year}–{details.latest_year}"]
}

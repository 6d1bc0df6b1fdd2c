// Asking for a gap once the questions have run out.
import tasks
import server/scenarios { TestClient, kill, start }
import ../share/estimate
import ../share/follow_ups
import ../share/samples { years }
import ./helpers/calendars {
  about_the_ferry, about_the_great_flood, great_flood, narrow_to_three_decembers,
  play_with_example_case, three_decembers,
}
import ./helpers/requests {
  answer, change_first, changes_to, estimate_of, following_up, look, reword,
}

with scenarios

fn asked(owner: TestClient, id: Str) -> Text? {
  some(:follow_up(clue)) = look(owner, id).next_prompt else return none
  follow_ups.wording(clue)
}

test "there's no follow-up while a question can narrow the estimate" {
  play_with_example_case((_, ann, id) => {
    answer(ann, id, great_flood, :after)
    expect asked(ann, id) is none
  })
}

test "two follow-ups whose gaps clash leave both of their years, and are both marked" {
  play_with_example_case((_, ann, id) => {
    narrow_to_three_decembers(ann, id)
    expect estimate_of(ann, id) == three_decembers and asked(ann, id) == about_the_great_flood
    ann.send(following_up(ann, id, great_flood, :after, years(1)))
    expect estimate_of(ann, id) == ["Dec 1980"] and asked(ann, id) == about_the_ferry
    ann.send(following_up(ann, id, "the ferry disaster", :before, years(0)))
    expect estimate_of(ann, id) == ["Dec 1980", "Dec 1981"]
    shown = look(ann, id).basis
    expect shown.best_months.map(month => estimate.score(shown.clues, month)) == [3, 3]
    expect shown.clues.map(clue => clue.verdict(shown.best_months).disagrees())
      == [true, true, false, false]
    expect changes_to(ann, id) == [
      "Changed the answer about the great flood from “After” to “After, by 1 year”",
      "Changed the answer about the ferry disaster from “Before” to “Before, by 0 years”",
    ]
  })
}

test "don't know leaves an answer its vote, and ends its follow-ups until its reply changes" {
  play_with_example_case((_, ann, id) => {
    narrow_to_three_decembers(ann, id)
    ann.send(following_up(ann, id, great_flood, :after, none))
    expect asked(ann, id) == about_the_ferry
    ann.send(following_up(ann, id, "the ferry disaster", :before, none))
    kill()
    start([])
    expect estimate_of(ann, id) == three_decembers and asked(ann, id) is none
    shown = look(ann, id).basis
    expect shown.best_months.map(month => estimate.score(shown.clues, month)) == [4, 4, 4]
    expect changes_to(ann, id) == [
      "Recorded “Don't know” for how long after the great flood",
      "Recorded “Don't know” for how long before the ferry disaster",
    ]

    change_first(ann, id, :after, years(1))
    change_first(ann, id, :after, none)
    expect asked(ann, id) is none
    change_first(ann, id, :before, none)
    change_first(ann, id, :after, none)
    expect asked(ann, id) == about_the_great_flood
  })
}

test "a follow-up is refused if its answer has changed, and keeps the name it was asked by" {
  play_with_example_case((boss, ann, id) => {
    answer(ann, id, great_flood, :after)
    gap = each(none, some(years(1)))
    stale = following_up(ann, id, great_flood, :after, gap)
    change_first(ann, id, :during, none)
    expect ann.send(stale) fails e and e.message.contains("doesn't suit the answer")
    expect ann.send(following_up(ann, id, great_flood, :during, gap)) fails e
      and e.message.contains("doesn't suit the answer")
    change_first(ann, id, :after, none)
    reword(boss, great_flood, to: "the landslide")
    expect ann.send(stale) fails e and e.message.contains("reworded or withdrawn")
    ann.send(following_up(ann, id, "the landslide", :after, gap))
    expect look(ann, id).basis.clues[0].asked_as == great_flood
  })
}

test "of three answers that race to one follow-up, just one is saved" {
  play_with_example_case((_, ann, id) => {
    answer(ann, id, great_flood, :after)
    gaps = [some(years(1)), some(years(2)), none]
    racing = gaps.map(gap => following_up(ann, id, great_flood, :after, gap))
    simulate(only: [], () => {
      won = tasks.map_index(racing.size, i => ann.post_call(racing[i]).status() == 200)
      expect won.count(it => it) == 1 and changes_to(ann, id).size == 1
      expect look(ann, id).basis.clues[0].gap == gaps[won.find(true) else never]
    })
  })
}

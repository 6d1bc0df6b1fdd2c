// These read the timeline's drawing back.
import test_tabs { css }
import server/scenarios
import ../share/samples { season }
import ./helpers/calendars { play_with_small_case }
import ./helpers/requests { add_landmark, answer, open_case, withdraw }
import ./helpers/screens { marks }

with scenarios, test_tabs

test "the timeline draws each answer's months, and how many answers each month fits" {
  play_with_small_case((_, ann, id) => {
    answer(ann, id, "the flood", :after)
    answer(ann, id, "the election", :before)
    answer(ann, id, "the harvest", :dont_know)
    tab = ann.open_tab("/cases/{id}")
    expect marks(tab, 1, "bar", "data-tip") == [
      "Jan 1975 – Aug 1979: 1 of 2",
      "Sep 1979 – May 1982: 2 of 2",
      "Jun 1982 – Dec 1984: 1 of 2",
    ]
    expect marks(tab, 1, "best", "data-tip") == ["Sep 1979 – May 1982: 2 of 2"]
    expect marks(tab, 2, "band", "data-tip") == ["Sep 1979 – Dec 1984"]
    expect marks(tab, 3, "band", "data-tip") == ["Jan 1975 – May 1982"]
    expect marks(tab, 4, "band", "data-tip").is_empty() and tab.is_visible("Not counted")
    expect tab.count(css(".objection")) == 0
  })
}

test "a mark is as far along and as wide as its months, in the whole range and close up" {
  play_with_small_case((_, ann, id) => {
    answer(ann, id, "the flood", :after)
    answer(ann, id, "the election", :before)
    tab = ann.open_tab("/cases/{id}")
    expect tab.count(css(".year")) == 10

    // The 33 best months come after 56 of the 120, and after 8 of the 48 that are shown close up.
    expect marks(tab, 1, "best", "style") == ["height: 100%; left: 46.6667%; width: 27.5%;"]
    tab.click("Close up")
    expect tab.texts(css(".year")) == ["1979", "1980", "1981", "1982"]
    expect marks(tab, 1, "best", "style") == ["height: 100%; left: 16.6667%; width: 68.75%;"]
  })
}

test "tied months are carried down through each answer, beside its event" {
  play_with_small_case((_, ann, id) => {
    answer(ann, id, "the flood", :during)
    answer(ann, id, "the fire", :during)
    tab = ann.open_tab("/cases/{id}")

    // The fire's month comes after 25 of the 120, and the flood's two come after 55.
    (fire, flood) = ("left: 20.8333%; width: 0.833333%;", "left: 45.8333%; width: 1.66667%;")
    expect marks(tab, 1, "best", "style") == ["height: 50%; {fire}", "height: 50%; {flood}"]
    expect marks(tab, each(2, 3), "beam", "style") == [fire, flood]
    expect marks(tab, 2, "event", "style") == [flood] and marks(tab, 3, "event", "style") == [fire]
    expect tab.is_visible("Each fits 1 of 2 answers. The range began with 120 months.")
  })
}

test "a short range has its months labeled, and an answer says why it isn't counted" {
  play_with_small_case((boss, ann, _) => {
    id = open_case(ann, from: 1979, to: 1979)
    answer(ann, id, "the flood", :after)
    answer(ann, id, "the harvest", :dont_know)
    withdraw(boss, "the flood")
    tab = ann.open_tab("/cases/{id}")
    expect tab.texts(css(".initial")).join("") == "JFMAMJJASOND"
    expect tab.texts(css(".uncounted"))
      == ["Withdrawn from the calendar, so not counted", "Not counted"]
    expect tab.is_visible("No answer has narrowed the range.")
  })
}

test "an answer that disagrees says with what" {
  play_with_small_case((_, ann, id) => {
    answer(ann, id, "the fire", :before)
    answer(ann, id, "the flood", :after)
    tab = ann.open_tab("/cases/{id}")
    expect tab.texts(css(".objection"))
      == ["Disagrees with “After the flood”.", "Disagrees with “Before the fire”."]
    answer(ann, id, "the election", :after)
    tab.reload()
    expect tab.texts(css(".lane.disagrees strong")) == ["Before the fire"]
    expect tab.texts(css(".objection"))
      == ["Disagrees with “After the flood” and “After the election”, and is outvoted."]
  })
}

test "two answers that could both be true aren't said to disagree with each other" {
  play_with_small_case((_, ann, _) => {
    id = open_case(ann, from: 1978, to: 1984)
    answer(ann, id, "the flood", :before)
    answer(ann, id, "the election", :after)
    answer(ann, id, "the fire", :before)
    expect ann.open_tab("/cases/{id}").texts(css(".objection")) == [
      "Disagrees with “After the election”.",
      "Disagrees with “Before the flood” and “Before the fire”.",
      "Disagrees with the range of years, which may be too narrow.",
    ]
  })
}

test "answers that only clash because of the range say so" {
  play_with_small_case((boss, ann, _) => {
    add_landmark(boss, season("the rains", 5, 8))
    id = open_case(ann, from: 1982, to: 1982)
    answer(ann, id, "the election", :before)
    answer(ann, id, "the rains", :during)
    objection = "Disagrees with the other answers in this range of years."
    expect ann.open_tab("/cases/{id}").texts(css(".objection")) == [objection, objection]
  })
}

test "an answer that points outside the range says so" {
  play_with_small_case((_, ann, _) => {
    id = open_case(ann, from: 1980, to: 1984)
    answer(ann, id, "the fire", :before)
    tab = ann.open_tab("/cases/{id}")
    expect tab.is_visible("Disagrees with the range of years, which may be too narrow.")
  })
}

test "a phone has room for the whole timeline, even if a year begins at its very end" {
  play_with_small_case((_, ann, _) => {
    id = open_case(ann, from: each(1972, 1950), to: 1990)
    tab = ann.open_tab("/cases/{id}")
    tab.resize(390, 800)
    expect not tab.overflows_horizontally(css("html"))
  })
}

test "the widest range is drawn, with room for its labels" {
  play_with_small_case((_, ann, _) => {
    id = open_case(ann, from: 1900, to: 2027)
    answer(ann, id, "the harvest", :during)
    tab = ann.open_tab("/cases/{id}")
    expect tab.texts(css(".year")) == ["1900", "1920", "1940", "1960", "1980", "2000", "2020"]
    expect tab.is_visible("382 months fit equally well") and tab.count(css(".runs li")) == 128
  })
}

import test_tabs { css }
import server/scenarios { TestClient }
import ../share/case_details { CaseDetails, PersonName }
import ./cases
import ./helpers/accounts { registrar }
import ./helpers/calendars {
  interview_and_submit, play_with_example_case, play_with_small_case, three_harvests,
}
import ./helpers/requests { answer, born_between, open_case }
import ./main { play }

with scenarios

test "a registrar opens a first case, after a mistake in its years" with test_tabs {
  play(() => {
    tab = registrar("ann").open_tab("/")
    expect tab.is_visible("There are no cases yet. Open one to begin an interview.")
    tab.click("Open a case")
    tab.type("Person's name", "Mina Das")
    tab.type("Earliest year", "1984")
    tab.type("Latest year", "1975")
    tab.click("Begin the interview")
    expect tab.is_visible("The latest year can't be before the earliest.")
    tab.type("Latest year", "1985")
    tab.click("Begin the interview")
    expect tab.is_visible("24 months fit equally well")
    expect tab.is_visible("The calendar has nothing for these years.")
  })
}

test "the list and its counts cover just the cases that their reader may see" with test_tabs {
  play_with_small_case((boss, ann, id) => {
    interview_and_submit(ann, id)
    bo = registrar("bo")
    ravi = open_case(bo, "Ravi Sen")
    answer(bo, ravi, "the election", :during)
    answer(bo, ravi, "the flood", :after)
    answer(bo, ravi, "the fire", :before)
    answer(bo, open_case(bo, "Asha Roy"), "the harvest", :during)

    tab = boss.open_tab("/")
    expect tab.texts(css(".row-link")) == ["Asha Roy", "Ravi Sen", "Mina Das"]
    expect tab.texts(css(".summary"))
      == ["30 scattered months in Jan 1975 – Dec 1984", "May 1982", three_harvests.join(" or ")]
    expect tab.texts(css("tbody td:nth-child(4)")) == ["bo", "bo", "ann"]
    expect tab.texts(css("td .danger")) == ["1 answer disagrees"]
    expect tab.texts(css(".counts strong")) == ["2", "0", "1", "0"]
    tab.click("1 Awaiting approval")
    expect tab.texts(css(".row-link")) == ["Mina Das"]

    bos_tab = bo.open_tab("/")
    expect bos_tab.texts(css(".row-link")) == ["Asha Roy", "Ravi Sen"]
    expect bos_tab.texts(css(".counts strong")) == ["2", "0", "0", "0"]
  })
}

test "the list gives up to three runs of months, and sums up any more" with test_tabs {
  play_with_example_case((_, ann, _) => {
    for last_year in [2018, 2019] {
      id = open_case(ann, from: 2016, to: last_year)
      answer(ann, id, "the cold fogs", :during)
      answer(ann, id, "the rice harvest", :during)
    }

    expect ann.open_tab("/").texts(css(".summary"))[..2]
      == ["4 scattered months in Dec 2016 – Dec 2019", "Dec 2016 or Dec 2017 or Dec 2018"]
  })
}

test "the list is searched, sorted and cut into pages" {
  play_with_small_case((boss, ann, id) => {
    interview_and_submit(ann, id)
    _ = open_case(ann, "Émile Roy")
    _ = open_case(registrar("bo"), "asha Roy")
    (query, names): (Query, Text) = each(
      (Query { search: "roy emile" }, "Émile Roy"),
      (Query { search: "bo" }, "asha Roy"),
      (Query { sort: "name" }, "asha Roy, Émile Roy, Mina Das"),
      (Query { sort: "status" }, "Émile Roy, asha Roy, Mina Das"),
      (Query { page: 2, page_size: 2 }, "Mina Das"),
    )
    expect boss.send(Server.case_list.list(query)).page.rows.map(it => it.name).join(", ") == names
  })
}

test "a search has room for the longest name and birthplace, but not for a whole document" {
  play(() => {
    ann = registrar("ann")
    longest = PersonName.of("𠮷".repeat(100)) else panic("not a name")
    _ = ann.send(Server.cases.open(CaseDetails {
      ..born_between(1975, 1984, longest),
      birthplace: longest,
    }))

    expect ann.send(Server.case_list.list(Query { search: "1 {longest} {longest}" })).page.total
      == 1
    expect ann.send(Server.case_list.list(Query { search: "word ".repeat(1000) })) fails e
      and e.message == "That search is too long."
  })
}

test "a registrar can search for someone who shares their own name" {
  play(() => {
    das = registrar("das")
    _ = open_case(das, "Mina Das")
    _ = open_case(das, "Ravi Sen")
    expect found_by(das, "Das") == ["Mina Das"]
  })
}

fn found_by(reader: TestClient, search: Str) -> List<Text> {
  page = reader.send(Server.case_list.list(Query { search })).page
  expect page.total == page.rows.size
  page.rows.map(row => row.name)
}

test "a search finds just the rows of its reader's list that show each word" with test_tabs {
  play_with_small_case((boss, ann, _) => {
    _ = open_case(ann, "Joanna Roy")
    bo = registrar("bo")
    _ = open_case(bo, "Bo Roy")
    _ = open_case(bo, "Ravi Sen")

    reader = [copy boss, copy ann, bo][each(0..3)]
    tab = reader.open_tab("/")
    (names, shown) = (tab.texts(css(".row-link")), tab.texts(css("tbody tr")))
    for search in ["ann", "bo", "roy", "ann roy", "bo sen", "mina", "alipur", "nobody"] {
      var matching = List<Text>()
      for i, row in shown {
        if search.words().list().all(word => row.lower_ascii().contains(word)) {
          matching.push(names[i])
        }
      }

      expect found_by(reader, search) == matching
    }
  })
}

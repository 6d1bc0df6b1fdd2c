// A scene begins with one of two calendars, which have no name in common. "The flood" is in the
// small one, and "the great flood" is in the app's example, though both have the same dates.
//
// A `play_with_…_case` gives its scene the supervisor, the registrar Ann, and the id of her case
// for Mina Das, for 1975 to 1984.
import server/scenarios { TestClient }
import ../../share/samples { event, season }
import ../example_calendar
import ../main { play }
import ./accounts { registrar, supervisor }
import ./requests { add_landmark, answer, open_case, submit }

fn with_anns_case(scene: fn(TestClient, TestClient, Text)) {
  ann = registrar("ann")
  scene(supervisor(), ann, open_case(ann))
}

// ## The small calendar

pub fn play_with_small_calendar(scene: fn()) {
  play(() => {
    boss = supervisor()
    add_landmark(boss, event("the fire", "1977-02", "1977-02"))
    add_landmark(boss, event("the flood", "1979-08", "1979-09"))
    add_landmark(boss, event("the election", "1982-05", "1982-05"))
    add_landmark(boss, season("the harvest", 10, 0))
    scene()
  })
}

pub fn play_with_small_case(scene: fn(TestClient, TestClient, Text)) {
  play_with_small_calendar(() => with_anns_case(scene))
}

// Leaves the case waiting, with Nov 1979 – Jan 1980 and the next two harvests as its estimate.
pub fn interview_and_submit(owner: TestClient, id: Str) {
  answer(owner, id, "the flood", :after)
  answer(owner, id, "the election", :before)
  answer(owner, id, "the harvest", :during)
  submit(owner, id)
}

pub const three_harvests: List<Text> = [
  "Nov 1979 – Jan 1980",
  "Nov 1980 – Jan 1981",
  "Nov 1981 – Jan 1982",
]

// ## The example calendar, from src/example_calendar.stet

pub const great_flood = "the great flood"

pub fn play_with_example_calendar(scene: fn()) {
  play(() => {
    supervisor().send(Server.example_calendar.load())
    scene()
  })
}

pub fn play_with_example_case(scene: fn(TestClient, TestClient, Text)) {
  play_with_example_calendar(() => with_anns_case(scene))
}

pub fn narrow_to_three_decembers(owner: TestClient, id: Str) {
  answer(owner, id, great_flood, :after)
  answer(owner, id, "the ferry disaster", :before)
  answer(owner, id, "the rice harvest", :during)
  answer(owner, id, "the cold fogs", :during)
}

pub const three_decembers: List<Text> = ["Dec 1979", "Dec 1980", "Dec 1981"]

// The two follow-ups that those answers leave.
pub const about_the_great_flood = "How long after the great flood ended was the birth?"
pub const about_the_ferry = "How old was the child when the ferry disaster began?"

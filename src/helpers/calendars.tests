// The calendars that a scene can begin with.
import server/scenarios { TestClient }
import ../../share/samples { event, season }
import ../example_calendar
import ../main { play }
import ./accounts { registrar, supervisor }
import ./requests { add_landmark, answer, open_case, submit }

// ## The small calendar

// Starts a district with a small calendar.
pub fn play_with_calendar(scene: fn()) {
  play(() => {
    boss = supervisor()
    add_landmark(boss, event("the fire", "1977-02", "1977-02"))
    add_landmark(boss, event("the flood", "1979-08", "1979-09"))
    add_landmark(boss, event("the election", "1982-05", "1982-05"))
    add_landmark(boss, season("the harvest", 10, 0))
    scene()
  })
}

// Also gives the scene the supervisor, the registrar Ann, and the id of her case for 1975 to 1984.
pub fn play_with_case(scene: fn(TestClient, TestClient, Text)) {
  play_with_calendar(() => {
    ann = registrar("ann")
    scene(supervisor(), ann, open_case(ann))
  })
}

// Leaves the case waiting, with Nov 1979 – Jan 1980 and the next two harvests as its estimate.
pub fn interview_and_submit(owner: TestClient, id: Str) {
  answer(owner, id, "the flood", :after)
  answer(owner, id, "the election", :before)
  answer(owner, id, "the harvest", :during)
  submit(owner, id)
}

pub const three_harvests: List<Text> = [
  "Nov 1979 – Jan 1980",
  "Nov 1980 – Jan 1981",
  "Nov 1981 – Jan 1982",
]

// ## The example calendar

// Gives the scene the example calendar, the supervisor, the registrar Ann, and the id of her case
// for 1975 to 1984.
pub fn play_with_example_case(scene: fn(TestClient, TestClient, Text)) {
  play(() => {
    (boss, ann) = (supervisor(), registrar("ann"))
    boss.send(Server.example_calendar.load())
    scene(boss, ann, open_case(ann))
  })
}

pub fn narrow_to_three_decembers(owner: TestClient, id: Str) {
  answer(owner, id, "the great flood", :after)
  answer(owner, id, "the ferry disaster", :before)
  answer(owner, id, "the rice harvest", :during)
  answer(owner, id, "the cold fogs", :during)
}

pub const three_decembers: List<Text> = ["Dec 1979", "Dec 1980", "Dec 1981"]

pub const about_the_flood = "How long after the great flood ended was the birth?"
pub const about_the_ferry = "How old was the child when the ferry disaster began?"

// The district's events and seasons.
import ../../src/calendar
import ./layout { Shell }

view CalendarScreen() at "/" in Shell {
  live landmarks = await Server.calendar.list()

  <title>"District calendar"</title>
  <h1>"District calendar"</h1>
  if @landmarks.is_empty() { <p class="empty">"The calendar is empty."</p> }
  <ul class="list">
    for landmark in @landmarks { <li>"{landmark.name}: {landmark.timing.label()}"</li> }
  </ul>
}

// Which years have a dated event, so that a supervisor can see where the calendar is thin.
import ../../share/landmarks { Landmark }
import ../../share/months { Span }

pub view YearCoverage(landmarks: List<Landmark>) {
  var opened_in = months.current(Clock.now())
  live events = landmarks.filter_map(dates_in_use)

  earliest = @events.map(event => months.year_of(event.first)).min() else return
  this_year = months.year_of(@opened_in)

  <section>
    <hgroup>
      <h2>"Years with an event"</h2>
      <p>
        "Seasons come round every year, so only an event can tell one year from the next. The unmarked years are the ones to ask elders about."
      </p>
    </hgroup>
    <ol class="years">
      for year in (earliest / 10 * 10)..=this_year {
        is_covered = @events.any(event => touches(event, year))
        <li class.covered={is_covered}>
          "{year}"
          if not is_covered { <span class="sr-only">" has no event"</span> }
        </li>
      }
    </ol>
  </section>
}

fn dates_in_use(landmark: Landmark) -> Span? {
  :event(dates) = landmark.timing else return none
  if landmark.is_withdrawn { none } else { dates }
}

fn touches(event: Span, year: Int) -> Bool {
  months.year_of(event.first) <= year <= months.year_of(event.last)
}

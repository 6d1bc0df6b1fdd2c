// The district's calendar of events and seasons. Everyone reads it, and supervisors keep it.
import calls { Edit, Seen }
import server/backend { Staff, Tx, User }
import ../share/landmark_details { Details, EventDates, Listing }
import ../share/landmarks { Landmark, Timing }
import ../share/months { Span }
import ./state { State }

export query list(_: User, db: State) -> List<Landmark> { db.calendar.all().values() }

export mutation add(_: Staff, edit db: State, edit tx: Tx, details: Details) {
  timing = timing_of(details, tx.now)
  id = tx.new_id()
  if db.calendar.has(id) { panic("a new id is already in use") }
  landmark = Landmark { id, name: details.name, cue: details.cue, timing }
  check_name(db, landmark)
  db.calendar.put(id, landmark)
}

export mutation correct(
  _: Staff,
  edit db: State,
  edit tx: Tx,
  id: Text,
  change: Edit<Details>,
) -> Details {
  now = corrected(db, find(db, id), change, tx.now)
  db.calendar.put(now.id, now)
  Details.of_landmark(now)
}

// A landmark is never deleted, since answers refer to it. Whatever has been typed in its dialog is
// saved first, and if either part is refused, so are both.
export mutation set_withdrawn(
  _: Staff,
  edit db: State,
  edit tx: Tx,
  seen: Seen<Listing>,
  is_withdrawn: Bool,
  change: Edit<Details>,
) -> Details {
  was = find(db, seen.value.id)
  seen.check_unchanged(Listing.of_landmark(was))
  now = Landmark { ..corrected(db, was, change, tx.now), is_withdrawn }
  if was.is_withdrawn and not is_withdrawn { check_name(db, now) }
  db.calendar.put(now.id, now)
  Details.of_landmark(now)
}

fn corrected(db: State, was: Landmark, change: Edit<Details>, at: Moment) -> Landmark {
  details = change.over(Details.of_landmark(was))
  timing = timing_of(details, at)
  if (timing is :event(_)) != (was.timing is :event(_)) {
    fail calls.invalid("An event can't become a season, or a season an event. Add a new one.")
  }

  now = Landmark { ..was, name: details.name, cue: details.cue, timing }
  check_name(db, now)
  now
}

fn find(db: State, id: Str) -> Landmark {
  landmark = db.calendar.get(id) else fail calls.not_found("That isn't in the calendar.")
  if landmark.id != id { panic("a landmark is saved under its own id") }
  landmark
}

// One that's withdrawn may have any name.
fn check_name(db: State, landmark: Landmark) {
  if db.calendar.has_conflict(landmark.id, landmark) {
    fail calls.invalid("The calendar already has “{landmark.name}”.", field: "name")
  }
}

fn timing_of(details: Details, now: Moment) -> Timing {
  // The dates are saved as they were entered, so long as an event runs forward and has begun.
  claim match details.dates {
    :season(season) => succeeds and result == :season(season)
    :event(dates) => {
      (first, last) = (dates.start.month(), (dates.end else dates.start).month())
      succeeds == (first <= last <= months.current(now))
        and (fails or (result is :event(span) and span.first == first and span.last == last))
    }
  }

  match details.dates {
    :season(season) => :season(season)
    :event(dates) => :event(span_of(dates, now))
  }
}

pub fn span_of(dates: EventDates, now: Moment) -> Span {
  (first, last) = (dates.start.month(), (dates.end else dates.start).month())
  if last < first { fail calls.invalid("An event can't end before it begins.") }
  if last > months.current(now) { fail calls.invalid("An event can't be in the future.") }
  Span { first, last }
}

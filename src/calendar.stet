// The district's calendar of events and seasons.
import server/backend { User }
import ../share/landmarks { Landmark }
import ./state { State }

export query list(_: User, db: State) -> List<Landmark> { db.calendar.all().values() }

// A made-up district's calendar, for trying the app or training registrars.
import calls
import server/backend { Staff, Tx }
import ../share/landmarks { Landmark, LandmarkName, Note, Season, Timing }
import ../share/months { Span, Year }
import ./state { State }

export mutation load(_: Staff, edit db: State, edit tx: Tx) {
  if db.calendar.size() > 0 {
    fail calls.invalid("The example can only be loaded into an empty calendar.")
  }

  for (name, timing, cue) in examples {
    id = tx.new_id()
    db.calendar.insert(id, Landmark { id, name, cue, timing })
  }
}

type Named = jan | feb | mar | apr | may | jun | jul | aug | sep | oct | nov | dec

fn once(year: Year, first: Named, last: Named) -> Timing {
  :event(Span { first: months.month_in(year, Int(first)), last: months.month_in(year, Int(last)) })
}

fn yearly(first: Named, last: Named) -> Timing {
  :season(Season { first: Int(first), last: Int(last) })
}

const examples: List<(LandmarkName, Timing, Note)> = [
  ("the cold fogs", yearly(:dec, :feb), "Fires in the yard at dawn, and date-palm sap."),
  ("the spring storms", yearly(:mar, :apr), "Hail, and wind that lifts the roofs."),
  ("the mango season", yearly(:may, :jun), "The hottest weeks, when the fruit is ripe."),
  ("the monsoon", yearly(:jun, :sep), "People go to market by boat."),
  ("the jute washing", yearly(:aug, :sep), "Stalks soaking in every pond."),
  ("the rice harvest", yearly(:nov, :dec), "Threshing, and cakes of new rice."),
  ("the cholera outbreak", once(1961, :apr, :jun), "The wells were closed and limed."),
  ("the railway's opening", once(1965, :jan, :jan), "Crowds walked out to see the first train."),
  ("the night cyclone", once(1970, :nov, :nov), "The sea came over the embankment."),
  ("the hungry months", once(1974, :jul, :nov), "Gruel was handed out at the school."),
  ("the bazaar fire", once(1977, :feb, :feb), "The cloth market burned for two days."),
  ("the great flood", once(1979, :aug, :sep), "Families lived on the railway bank."),
  ("the ferry disaster", once(1982, :may, :may), "The evening boat sank off the landing."),
  ("the clinic's opening", once(1984, :mar, :mar), "A minister came by helicopter."),
  ("the locust swarm", once(1986, :oct, :oct), "Children beat pans in the fields."),
  ("the long drought", once(1989, :feb, :jun), "You could wade across the river."),
  ("the coming of electricity", once(1992, :dec, :dec), "The first lamps were lit in the bazaar."),
  ("the midday eclipse", once(1995, :oct, :oct), "The birds went to roost at noon."),
  ("the bridge's opening", once(1999, :jun, :jun), "The ferry stopped running."),
  ("the fall of the old banyan", once(2004, :apr, :apr), "It blocked the high road for a week."),
  ("the embankment breach", once(2009, :may, :jul), "Salt water spoiled the southern fields."),
  ("the school's move", once(2015, :jan, :jan), "Classes began in the new storm shelter."),
]

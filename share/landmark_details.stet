// A landmark as a supervisor enters it.
import ./landmarks { Landmark, LandmarkName, Note, Season }
import ./months { Month, MonthOfYear, Span, Year }

pub data MonthAndYear { of_year: MonthOfYear, year: Year }

pub fn MonthAndYear.new(month: Month) -> MonthAndYear {
  claim result.month() == month

  MonthAndYear { of_year: months.of_year(month), year: months.year_of(month) }
}

pub fn MonthAndYear.month(self) -> Month {
  claim months.year_of(result) == @year and months.of_year(result) == @of_year

  months.month_in(@year, @of_year)
}

// An event that was over within its first month has no `end`.
pub data EventDates { start: MonthAndYear, end: MonthAndYear? = none }

pub fn EventDates.of_span(span: Span) -> EventDates {
  EventDates {
    start: MonthAndYear(span.first),
    end: if span.last == span.first { none } else { MonthAndYear(span.last) },
  }
}

pub type Dates = event(EventDates) | season(Season)
pub data Details { name: LandmarkName, cue: Note, dates: Dates }

pub fn Details.of_landmark(landmark: Landmark) -> Details {
  dates: Dates = match landmark.timing {
    :season(season) => :season(season)
    :event(span) => :event(EventDates.of_span(span))
  }

  Details { name: landmark.name, cue: landmark.cue, dates }
}

// A correction that leaves the dates alone, such as one of the spelling, never moves them.
pub proof fn dates_survive_the_form(landmark: Landmark) {
  claim match (Details.of_landmark(landmark).dates, landmark.timing) {
    (:season(shown), :season(saved)) => shown == saved
    (:event(shown), :event(saved)) =>
      shown.start.month() == saved.first and (shown.end else shown.start).month() == saved.last
    else => false
  }
}

// What a supervisor has in front of them when they withdraw or restore a landmark.
pub data Listing { id: Text, details: Details, is_withdrawn: Bool }

pub fn Listing.of_landmark(landmark: Landmark) -> Listing {
  Listing {
    id: landmark.id,
    details: Details.of_landmark(landmark),
    is_withdrawn: landmark.is_withdrawn,
  }
}

// A family event is a dated event that belongs to one case, such as a brother's birth.
import ./landmark_details { EventDates }
import ./landmarks { Landmark, LandmarkName }
import ./months { Span }

pub type Source = Text
  where not it.is_blank() and it.char_count() <= 200,
    "Say where the date comes from, in up to 200 characters."

pub data FamilyEvent {
  key id: Text,
  name: LandmarkName,
  dates: Span,
  source: Source,
  is_withdrawn: Bool = false,
}

// It's asked about just as an event in the calendar is, with its source for a reminder.
pub fn FamilyEvent.landmark(self) -> Landmark {
  claim result.id == @id and result.name == @name and result.is_withdrawn == @is_withdrawn
  claim result.timing is :event(span) and span == @dates

  Landmark {
    id: @id,
    name: @name,
    cue: @source,
    timing: :event(@dates),
    is_withdrawn: @is_withdrawn,
  }
}

pub fn with_id(events: [FamilyEvent], id: Str) -> read FamilyEvent? {
  from events

  events.first_where(event => event.id == id)
}

// A family event as a registrar enters it.
pub data FamilyDetails { name: LandmarkName, dates: EventDates, source: Source }

pub fn FamilyEvent.details(self) -> FamilyDetails {
  FamilyDetails { name: @name, dates: EventDates.of_span(@dates), source: @source }
}

// How a question or an answer is labeled, if it's about one of these.
pub fn label_for(events: [FamilyEvent], landmark: Landmark) -> Text? {
  "Family event · Source: {(try with_id(events, landmark.id)).source}"
}

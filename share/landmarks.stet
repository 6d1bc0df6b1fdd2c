// A landmark is something that people remember a birth by: a dated event, or a yearly season.
import json { Json }
import ./months { MonthOfYear, Span }

pub type LandmarkName = Text
  where not it.is_blank() and it.char_count() <= 80, "Enter a name of up to 80 characters."

pub type Note = Text where it.char_count() <= 500, "Keep this to 500 characters."

// If `last` comes before `first`, the season runs over the new year.
pub data Season { first: MonthOfYear, last: MonthOfYear }
  where (last + 1) % 12 != first, "A season can't fill the whole year."

pub fn Season.has(self, month: MonthOfYear) -> Bool {
  // Counting on from the season's first month, this one comes no later than its last.
  claim result == ((month - @first + 12) % 12 <= (@last - @first + 12) % 12)

  if @first <= @last { @first <= month <= @last } else { month >= @first or month <= @last }
}

pub type Timing = event(Span) | season(Season)

pub fn Timing.label(self) -> Text {
  match self {
    :event(span) => span.label()
    :season(season) if season.first == season.last => "Every {months.short_name(season.first)}"
    :season(season) => "Every {months.short_name(season.first)} – {months.short_name(season.last)}"
  }
}

// The `cue` is what a registrar can say to jog someone's memory.
pub data Landmark {
  key id: Text,
  name: LandmarkName,
  cue: Note,
  timing: Timing,
  is_withdrawn: Bool = false,
}

// Everyone with an account may read all of a saved landmark.
pub Landmark is Json

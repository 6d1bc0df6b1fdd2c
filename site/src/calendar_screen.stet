// The district's events and seasons.
import fields
import icons { Icon }
import extra/data_table
import widgets/dialog
import ../../share/landmarks { Landmark, Season }
import ../../share/months
import ../../src/account
import ../../src/calendar
import ../../src/example_calendar
import ./correction_buttons { EditButton }
import ./landmark_forms { CorrectLandmarkDialog, NewLandmarkDialog }
import ./layout { Shell }
import ./year_coverage { YearCoverage }

view CalendarScreen() at "/calendar" in Shell {
  live landmarks = await Server.calendar.list()
  live may_edit = await Server.account.is_supervisor()
  var is_adding = false
  var correcting_id = ""

  <title>"District calendar"</title>
  <header>
    <hgroup>
      <h1>"District calendar"</h1>
      <p>"Every question in an interview comes from here."</p>
    </hgroup>
    if @may_edit {
      <button class="primary" on.click={@is_adding = true}>
        <Icon name={icons.plus}/>"Add an event or season"
      </button>
    }
  </header>
  if @landmarks.is_empty() {
    <EmptyCalendar may_edit={@may_edit}/>
  } else {
    <Seasons landmarks={@landmarks} may_edit={@may_edit} on.correct={@correcting_id = value}/>
    <YearCoverage landmarks={@landmarks}/>
    <Events landmarks={@landmarks} may_edit={@may_edit} on.correct={@correcting_id = value}/>
  }
  if @is_adding { <NewLandmarkDialog on.close={@is_adding = false}/> }
  if @landmarks.first_where(it => it.id == @correcting_id) is some(landmark) {
    <CorrectLandmarkDialog key={landmark.id} landmark={landmark} on.close={@correcting_id = ""}/>
  }
}

view EmptyCalendar(may_edit: Bool) {
  fn load_example() {
    warning = "Its events are made up, so use it only for a trial or for training."
    if await dialog.confirm("Load the example?", warning, accept: "Load it") {
      await Server.example_calendar.load()
    }
  }

  <div class="empty">
    <Icon name={icons.calendar_range}/>
    <h2>"The calendar is empty."</h2>
    <p>"A supervisor adds the floods, elections and harvests that people here remember."</p>
    if may_edit {
      <button on.click={await load_example()}>"Load an example calendar"</button>
    }
  </div>
}

view Seasons(landmarks: List<Landmark>, may_edit: Bool, on.correct: Text) {
  live seasons = landmarks
    .filter_map(it => if it.timing is :season(season) { some((copy it, season)) } else { none })
    .sorted_by(((landmark, season)) => (landmark.is_withdrawn, season.first))

  <section>
    <h2>"Yearly seasons"</h2>
    if @seasons.is_empty() { <p class="empty">"There are no seasons yet."</p> }
    <ul class="seasons">
      for (landmark, season) in @seasons key landmark.id {
        <li class.withdrawn={landmark.is_withdrawn}>
          <Title name={landmark.name} cue={landmark.cue} is_withdrawn={landmark.is_withdrawn}/>
          <YearStrip season={season} label={landmark.timing.label()}/>
          if may_edit {
            <EditButton name={landmark.name} on.click={on.correct(landmark.id)}/>
          }
        </li>
      }
    </ul>
  </section>
}

view YearStrip(season: Season, label: Str) {
  <div class="year-strip" role="img" aria-label={label}>
    for month in 0..12 {
      <span class.in-season={season.has(month)}>{months.short_name(month)}</span>
    }
  </div>
}

// `began` is what the column of dates sorts by, and `dates` is what it shows.
data EventRow { id: Text, name: Text, cue: Text, began: Int, dates: Text, is_withdrawn: Bool }

EventRow is fields.Fields

fn event_row(landmark: Landmark) -> EventRow? {
  Landmark { id, name, cue, timing, is_withdrawn } = landmark
  :event(span) = timing else return none
  EventRow { id, name, cue, began: span.first, dates: span.label(), is_withdrawn }
}

view Events(landmarks: List<Landmark>, may_edit: Bool, on.correct: Text) {
  live columns = [
    data_table.column("name", "Event", cell_class: "wrap", also_shows: ["cue", "dates"]),
    data_table.column("began", "When", searchable: false),
    data_table.actions_column("Edit"),
  ].filter(column => may_edit or not column.is_actions)
  live table = data_table.table(
    landmarks.filter_map(event_row),
    row => row.id,
    @columns,
    default_sort: "began",
  )

  <section>
    <header>
      <h2>"Dated events"</h2><data_table.Search table={@table} label="Search events"/>
    </header>
    <data_table.Table
      table={@table}
      label="Dated events"
      empty="There are no events yet."
      cards={false}
    >
      view cell(row, field) {
        match field {
          "name" => <Title name={row.name} cue={row.cue} is_withdrawn={row.is_withdrawn}/>
          "began" => <span class="dates">{row.dates}</span>
          else => <EditButton name={row.name} on.click={on.correct(row.id)}/>
        }
      }
    </data_table.Table>
    <data_table.Footer table={@table}/>
  </section>
}

view Title(name: Str, cue: Str, is_withdrawn: Bool) {
  <div>
    <strong class="landmark-name">{name}</strong>
    if is_withdrawn { " " <span class="badge">"Withdrawn"</span> }
    if not cue.is_blank() { <small class="subline">{cue}</small> }
  </div>
}

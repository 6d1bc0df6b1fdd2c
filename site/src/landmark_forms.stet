// The dialogs in which a supervisor adds, corrects or withdraws an event or a season.
import editing { Draft }
import widgets/dialog
import ../../share/landmark_details { Details, EventDates, Listing }
import ../../share/landmarks { Landmark, LandmarkName }
import ../../share/months { MonthOfYear }
import ../../src/calendar
import ./correction_buttons { CorrectionButtons, deciding_once_on }
import ./layout { Field }

pub view NewLandmarkDialog(on.close) {
  var draft = Draft<Details>.blank()

  <dialog.Dialog aria-label="New event or season" on.close={on.close()}>
    <h2>"New event or season"</h2>
    <form
      edits={edit @draft}
      key={1}
      on.submit={
        await Server.calendar.add(form)
        on.close()
      }
    >
      <div class="row" role="radiogroup" aria-label="Kind">
        <label>
          <input type="radio" value="event" checked={edit @draft.dates}/>"A dated event"
        </label>
        <label>
          <input type="radio" value="season" checked={edit @draft.dates}/>"A yearly season"
        </label>
      </div>
      <LandmarkFields details={edit @draft}/>
      <footer>
        <button type="button" on.click={on.close()}>"Cancel"</button>
        <button class="primary">"Add"</button>
      </footer>
    </form>
  </dialog.Dialog>
}

pub view CorrectLandmarkDialog(landmark: Landmark, on.close) {
  var draft = Draft.of(Details.of_landmark(landmark))
  live listing = Listing.of_landmark(landmark)
  live decision = deciding_once_on(@listing, has_typing: @draft.value() != @listing.details)

  <dialog.Dialog aria-label="Correct the calendar" on.close={on.close()}>
    <h2>"Correct the calendar"</h2>
    <form
      edits={edit @draft}
      key={landmark.id}
      on.submit={
        await Server.calendar.correct(landmark.id, form)
        on.close()
      }
    >
      <LandmarkFields details={edit @draft}/>
      <p class="alert">
        "Cases in progress will follow the new dates, or stop counting this if you withdraw it. Approved estimates stay as they are."
      </p>
      <CorrectionButtons
        is_withdrawn={landmark.is_withdrawn}
        on.click={
          await Server.calendar.set_withdrawn(@decision.seen, not landmark.is_withdrawn, form)
          on.close()
        }
        on.cancel={on.close()}
      />
    </form>
  </dialog.Dialog>
}

view LandmarkFields(edit details: Draft<Details>) {
  live is_event = @details.dates.event.is_on()

  <NameField
    name={edit @details.name}
    example={if @is_event { "the great flood" } else { "the rice harvest" }}
  />
  if @is_event {
    <EventFields dates={edit @details.dates.event}/>
  } else if @details.dates.season.is_on() {
    <div class="field-pair">
      <MonthField label="First month" month={edit @details.dates.season.first}/>
      <MonthField label="Last month" month={edit @details.dates.season.last}/>
    </div>
  }
  <label>
    "Reminder (optional)"
    <textarea
      value={edit @details.cue}
      placeholder="What a registrar can say to jog someone's memory"
    ></textarea>
  </label>
}

pub view NameField(edit name: Draft<LandmarkName>, example: Str) {
  <div>
    <label>"Name" <input value={edit @name} required autofocus placeholder={example}/></label>
    <small class="subline">"Write it so that it ends the question “Was the birth during …?”"</small>
  </div>
}

pub view EventFields(edit dates: Draft<EventDates>) {
  <div class="field-pair">
    <MonthField label="Month" month={edit @dates.start.of_year}/>
    <Field label="Year" inputmode="numeric" value={edit @dates.start.year} required/>
  </div>
  <label><input type="checkbox" checked={edit @dates.end}/>"It went on into a later month"</label>
  if @dates.end.is_on() {
    <div class="field-pair">
      <MonthField label="Month it ended" month={edit @dates.end.of_year}/>
      <Field label="Year it ended" inputmode="numeric" value={edit @dates.end.year} required/>
    </div>
  }
}

view MonthField(label: Str, edit month: Draft<MonthOfYear>) {
  <div>
    <label>
      {label}
      <select value={edit @month} required>
        <option value="">"Choose…"</option>
        for choice in 0..12 { <option value="{choice}">{months.name(choice)}</option> }
      </select>
    </label>
  </div>
}

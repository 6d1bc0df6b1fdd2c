// A search of the questions that haven't been asked, since people often offer a memory before
// they're asked for it.
import text_search
import widgets/combobox
import ../../share/family_events { FamilyEvent }
import ../../share/landmarks { Landmark }

pub view QuestionPicker(unasked: List<Landmark>, family: List<FamilyEvent>, on.pick: Landmark) {
  var typed = ""

  <div class="other-questions">
    <combobox.Combobox
      aria-label="Ask about something else"
      placeholder="They remember something else? Search the calendar…"
      text={@typed}
      options={unasked.filter(it => text_search.contains("{it.name} {it.cue}", @typed))}
      on.input={@typed = value}
      on.pick={
        @typed = ""
        on.pick(value)
      }
    >
      view row(landmark) {
        kind = if family_events.with_id(family, landmark.id) is none {
          ""
        } else {
          ", family event"
        }
        "{landmark.name} ({landmark.timing.label()}{kind})"
      }
    </combobox.Combobox>
  </div>
}

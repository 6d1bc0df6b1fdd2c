// A follow-up, which asks for the gap of an answer that's been given.
import editing { Draft }
import icons { Icon }
import ../../share/estimate { Clue }
import ../../share/follow_ups
import ../../share/gaps { Gap }
import ../../src/interview { Asked }
import ./gap_fields { GapFields }
import ./held_prompt { typing_key }

pub view FollowUpForm(case_id: Text, clue: Clue, on.begin) {
  var draft = Draft<Gap?>.blank().preset((edit gap) => gap.switch(true))

  fn save(gap: Gap?) {
    asked = Asked { landmark_id: clue.landmark.id, name: clue.landmark.name }
    await Server.interview.follow_up(case_id, asked, clue.reply, gap)
  }

  // allow(unchecked-edit): this only adds a gap, and the server refuses to replace one.
  <form
    edits={edit @draft}
    key={typing_key(case_id, clue.landmark, follow_ups.wording(clue))}
    on.input={on.begin()}
    on.submit={await save(form)}
  >
    <h2 tabindex="-1" autofocus>{follow_ups.wording(clue)}</h2>
    <p class="cue muted">
      <Icon name={icons.flag}/>
      <span>
        "{clue.landmark.timing.label()}. They said that the birth was {clue.reply.name} it."
      </span>
    </p>
    <GapFields gap={edit @draft}/>
    <footer>
      // The second half of a double click would land on the next follow-up.
      <button type="button" on.click={if event.click_count <= 1 { await save(none) }}>
        "Don't know"
      </button>
      <button class="primary" on.click={if event.click_count > 1 { event.prevent_default() }}>
        "Save the gap"
      </button>
    </footer>
  </form>
}

// What the calendar's corrections share with a family event's. Each has a form of its own, since a
// form's draft can't be generic.
import calls { Seen }
import icons { Icon }

pub view EditButton(name: Str, ...button) {
  <button class="ghost icon" aria-label="Edit {name}" data-tip="Correct or withdraw" ...>
    <Icon name={icons.pencil}/>
  </button>
}

// The foot of the form. Any other handler goes on "Withdraw" or "Restore", and has to send the
// form, so that what's typed is saved too.
pub view CorrectionButtons(is_withdrawn: Bool, on.cancel, ...button) {
  <footer>
    <button type="button" class="ghost" ...>
      if is_withdrawn { "Restore" } else { "Withdraw" }
    </button>
    <button type="button" class="end" on.click={on.cancel()}>"Cancel"</button>
    <button class="primary">"Save"</button>
  </footer>
}

// Gives the Seen that "Withdraw" and "Restore" send. If someone else changes `shown` while the
// dialog is open, one press should be stopped to say so. `deciding_on` stops one, but so does a
// form that has typing, and together they'd stop two. So with typing this gives a plain Seen, which
// only the server checks.
pub helper deciding_once_on<T: Owned + Copy + Equal>(shown: T, has_typing: Bool) {
  live decision = calls.deciding_on(shown)

  // allow(unchecked-edit): once there's typing, the form itself stops a press after a change.
  pub live seen: Seen<T> = if has_typing { Seen.of(shown) } else { @decision.seen }
}

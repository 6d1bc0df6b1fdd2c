// Who approved a case, and when.
import icons { Icon }
import locale
import ../../src/case_view { Seal }
import ./author_name { AuthorName }

pub view ApprovalCard(seal: Seal) {
  <section class="card stack seal" aria-label="Approval">
    <p class="eyebrow">"Approval"</p>
    <h2 class="row">
      <Icon name={icons.stamp}/><span>"Approved by " <AuthorName author={seal.supervisor}/></span>
    </h2>
    <p>
      {locale.date_time(seal.at)}
      <small class="subline">
        "Interviewed by "
        for i, interviewer in seal.interviewers key i {
          if i > 0 { " and " }
          <AuthorName author={interviewer}/>
        }
      </small>
    </p>
    if seal.is_own_work {
      <p class="alert warning">"Approved by someone who worked on this case."</p>
    }
    if seal.corrected_since.is_empty() {
      <p class="muted">"This estimate is fixed, even if the calendar is corrected."</p>
    } else {
      <p class="alert">
        "The calendar has since changed for {seal.corrected_since.join(" and ")}. This estimate stays as it was approved, and its timeline shows the dates that were used."
      </p>
    }
  </section>
}

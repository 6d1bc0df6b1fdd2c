// One case: its interview, its estimate and its timeline.
import locale
import ../../share/case_details { Status }
import ../../src/case_view { CaseView, HistoryLine }
import ../../src/cases
import ./approval_card { ApprovalCard }
import ./author_name { AuthorName }
import ./case_actions { CaseActions }
import ./estimate_card { EstimateCard }
import ./family_list { FamilySection }
import ./layout { Shell }
import ./matches_notice { MatchesNotice }
import ./question_card { QuestionCard }
import ./review_card { ReviewCard }
import ./timeline { Timeline }

view CaseScreen(id: Text) at "/cases/{id}" in Shell {
  live case = await Server.cases.get(id)

  <title>"{@case.basis.details.name} · Case {@case.number}"</title>
  <header>
    <hgroup>
      <h1>"{@case.basis.details.name} " <StatusBadge status={@case.status}/></h1>
      <p>{byline(@case)}</p>
    </hgroup>
    <CaseActions key={@case.status} case={@case}/>
  </header>
  if @case.sent_back_because is some(reason) { <p class="alert danger">"Sent back: {reason}"</p> }
  if @case.matches.count > 0 { <MatchesNotice matches={@case.matches}/> }
  <div class="columns">
    if @case.allowed.has(:work_on) { <QuestionCard case={@case}/> }
    <EstimateCard case={@case}/>
    if @case.status is :waiting { <ReviewCard case={@case}/> }
    if @case.seal is some(seal) { <ApprovalCard seal={seal}/> }
  </div>
  <Timeline case={@case}/>

  // While a case is waiting, the review lists them.
  if @case.allowed.has(:work_on)
      or (@case.status is not :waiting and not @case.basis.family_events.is_empty()) {
    <FamilySection case={@case}/>
  }
  <History lines={@case.history}/>
}

fn byline(case: CaseView) -> Text {
  var parts: List<Text> = ["Case {case.number}"]
  details = case.basis.details
  if not details.birthplace.is_blank() { parts.push("Born in {details.birthplace}") }
  if not details.informant.is_blank() { parts.push("Informant: {details.informant}") }
  parts.push("Registrar: {case.registrar}")
  parts.join(" · ")
}

pub view StatusBadge(status: Status) {
  <span
    class="badge"
    class.danger={status is :sent_back}
    class.warning={status is :waiting}
    class.success={status is :approved}
  >
    {status.label}
  </span>
}

view History(lines: List<HistoryLine>) {
  <section>
    <h2>"History"</h2>
    <ol class="list history">
      for i, line in lines key i {
        <li>
          <div>
            <p>{line.what}</p>
            <small><AuthorName author={line.who}/>" · {locale.date_time(line.at)}"</small>
          </div>
        </li>
      }
    </ol>
  </section>
}

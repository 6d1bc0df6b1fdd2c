# Notes

## Open questions for the owner
- **Should "Interviewed by" put every taker of a reply before anyone who only amended one?** For now it goes answer by answer, so someone who amended the first answer comes before whoever took the second.
- **Should an event that lasted through the whole estimate be suggested for a gap?** For now it is, since it's the nearest. The true reply is then "During", which takes no gap, and the next nearest is suggested after it.

## Rules that always hold
Who may see and do what:
- Nobody gets in without a supervisor's invitation. A visitor sees no case and no calendar.
- Disabling a supervisor, or making them a registrar, withdraws their unaccepted invitations for good.
- A registrar reads the calendar, opens cases, and sees only their own. That goes for a case's matches too, and for their count.
- A supervisor can do what a registrar can, sees every case, and looks after the accounts.
- Only a supervisor changes the calendar.
- Only a case's own registrar changes its details, answers, gaps and family events, and not while it waits for approval.
- Only a case's own registrar sends it for approval, takes it back or deletes it. A case that has ever been sent for approval is never deleted.
- Only a supervisor approves a case, and only one that has been sent for approval.
- Only a supervisor sends a case back, or hands it to another registrar.
- A registrar is sent nobody else's email address.
- A family event never shows in, or affects, another case or the calendar. It never blocks a change to the calendar.

The estimate:
- The estimate is the months that fit the most answers. When several fit equally well, all are shown.
- "Don't know" never shifts the estimate.
- A case has one answer for each event or season. It has one vote, with a gap or without.
- Two events or seasons that are in use never share a name, unless the calendar takes the name of a family event. Then both count, and the review warns of it.
- A remark, gap or reply is saved only for the question that it was given for, or one that the registrar then picked.
- No button in a correction's dialog, except one that cancels, silently drops the correction.
- An answer keeps the name that it was asked by until its reply changes.
- A reply suits its question, only "Before" or "After" has a gap, and a case's range is the one that its years give.
- If every answer, gap and date is true, and the range holds the birth, the real month is in the estimate.
- Saved cases open with the same estimates after an upgrade.
- The next question is the one that best halves the remaining months, and is never one that was already asked. A case's family events are asked about like the calendar's.
- "Don't know" to a follow-up leaves the answer its vote, and ends follow-ups on it until its reply changes.
- A family event has a source, and is never deleted from its case.
- Every answer that disagrees with a month of the estimate is marked.
- A supervisor approves just what they were shown. If the details, the answers, their gaps or dates, or the family events have changed since, they have to look again.
- An approval fixes every month that fits best, by the case's answers, its family events and that day's calendar.
- A match never changes an estimate, and never stops a case from being opened, sent or approved.
- An approved case never changes and is never deleted, even if the calendar is corrected.
- A case's history is only ever added to. Every change but a further answer adds a line, with who made it and when.
- Nobody's later remark, gap or follow-up removes an interviewer from the record.
- Each approval, answer and line of history keeps the account that made it, as well as the name. No change of anyone's name can hide which account approved a case, or that it had worked on the case.

## Other rules that a user would notice
- Someone born in the month of a flood may have come before it, during it or after it. So an event's first month also fits "before", and its last month also fits "after".
- A season is made of whole months, so "not during" rules out all of them. It may run over the new year, but can't fill the whole year.
- A gap is one whole number, or a lowest and a highest, from 0 to 99, in completed years or months. "Before" counts back from the event's first month, and "After" on from its last. L to H years fits the months from 12×L to 12×(H+1) away, and L to H months those from L to H+1 away.
- A gap that fits no month of the range is accepted, and marked as disagreeing.
- A gap that's added, changed or removed later goes in the history with its old and new value, and so does "Don't know" to a follow-up. The dialog keeps a gap when "Before" is changed to "After" or back, and drops it for any other reply.
- A follow-up is asked when no other question can narrow the estimate, and fewer than two counted answers have a gap. It's about the counted "Before" or "After" with no gap whose month, as a gap counts from it, is nearest to any month of the estimate. A tie goes to the one answered first.
- If no question is left, no counted answer is a "Before" or "After", and the estimate's first and last months are twelve or more apart, the interview suggests asking how long before or after an event. That's the unasked event in use, the calendar's or the family's, that's nearest to any month of the estimate. A tie goes to the one that began first, and then to the one that ended first. A button picks its question, and the review warns in the same words, in place of its tick. The case can still be sent and approved.
- After "Don't know" to a follow-up, a gap can still be added. Removing that gap doesn't bring the follow-up back.
- The review only warns of a follow-up that the app would be asking. It also warns if just one counted answer has a gap. It lists every family event, even one that's withdrawn or has no answer.
- A family event has a name and dates under the calendar's rules, and a source of up to 200 characters. It's refused a name that's in use in its case or in the calendar, when it's added, renamed or restored. So a withdrawn one whose name the calendar has taken has to be renamed, which the same press of "Restore" can do. One that stayed in use can still have its dates and source corrected. Each addition and change goes in the history, with its values.
- A marked answer that fits no month of the range blames the range alone. Any other names each other answer that can't be true along with it, in any year, apart from one whose gap lies wholly before 1900. If there's none, it blames the other answers in that range.
- "Best halves" means that the least helpful answer leaves the fewest months. A question only counts as left if some reply to it, with no gap, would narrow the estimate.
- A question that the registrar has picked, or typed a remark or a gap for, stays until it's answered, another is picked or the page is left. The remark goes with a pick, and a question's gap goes with a picked event. Any other question, or follow-up, gives way to the best one when the case changes, but not when the calendar does.
- After a reload, Back or a link, a case opens at its best question or follow-up. Typing is only filled in again if that's the one that it was typed under, in the same words. Otherwise a notice quotes it.
- Years begin at 1900. An event can't be in the future, and a case's range stops at the month in which it was opened. A month counts as begun once it has begun anywhere on Earth.
- Only a supervisor can change a name, their own or anyone's. Histories and approvals keep the name that they were made under.
- Beside each name in a case's history and approval, a supervisor sees that account's address. A record from before accounts were kept shows its name alone.
- "Interviewed by" goes through the answers in order, and names whoever took each one's reply, and then whoever has since changed its remark, gap or follow-up. A new reply is its taker's alone. Each account is named once, by the first of its names in that order, so two accounts of one name are both listed. An approval from before this rule reads as it did.
- A supervisor may approve their own interview. If their account is or ever was the case's registrar, everyone reads "Approved by someone who worked on this case."
- An invitation belongs to whoever last sent it. People names those that a dismissal would withdraw, and asks first. One from before senders were kept belongs to nobody until it's sent again.
- An event or a season is withdrawn, and never deleted. It's then not asked about, and answers about it stop counting in cases that aren't approved. It can be restored.
- "Withdraw" and "Restore" first save what's typed in their dialog, just as "Save" would, in the calendar and for a family event. If either part is refused, nothing changes, and the dialog keeps the typing and says why. A case's history gets a line for each part. An answer's "Remove" says so if a change that was typed goes with it.
- If an event or a season has been renamed since an answer's reply was given, the case adds: asked as “the old name”. The review warns of it, an approval fixes it, and it goes in the history if the answer is changed or removed. A new remark or gap doesn't clear it. The answer still counts, by the event's dates. One from before those names were kept has no such note.
- "Change the answer" goes on showing the name that it opened with. If that has since been changed, a new reply is refused until the dialog is opened afresh. A new remark or gap is still saved.
- Names of events and seasons are compared without regard to capitals, spaces of any kind, or invisible characters. An event can't be turned into a season, or a season into an event.
- A correction's line of history gives the old and the new value of each detail that changed, and of no other. The two years count as one detail, and an empty value reads "(blank)".
- Two cases match if the person's name is the same, compared as the names of events are, and their ranges share a month. Their estimates, birthplaces, informants and statuses don't matter. A case never matches itself.
- A case with matches has a notice, "Possibly the same person", which isn't printed. It links to five at most, and then says how many more there are. Approved ones come first, and within each group the highest number does. Each has its number, status, registrar and own estimate, as the list of cases words them. That estimate may rest on the match's family events, which aren't shown.
- A registrar isn't told of a match that's another registrar's case, not even by a count. A supervisor's notice and review have every match.
- The review warns of how many matches there are. It and the notice go by the cases as they are now, even on an approved case, and add nothing to a history. A match that comes or goes doesn't make a supervisor look again.
- A deleted case's number isn't used again.
- A case needs at least one answer before it's sent for approval, and "don't know" will do. Its registrar can take it back until it's decided. A supervisor who sends it back has to say why.
- The list of cases sums up an estimate that has more than three runs of months. The case itself shows them all.
- A search of the cases looks at the number, the name and the birthplace, and a supervisor's looks at the registrar too. It's refused if it's over about 4,000 bytes.
- Any allowed name wraps, so no page scrolls sideways on a phone.
- A wide estimate, or one whose answers disagree, can still be approved. That's the supervisor's judgment. They're told of both, and also if the estimate reaches an edge of the range, or a month outside the range fits as well.

# Notes

## Open questions for the owner
- **Is it enough that an old handover shows only in the history?** One from before accounts were kept saved only names, and an account is never guessed from a name. So a supervisor who gave a case up back then, and approves it now, isn't marked as having worked on it.
- **Should changing just a remark clear "asked as"?** For now it does, since an answer has the name from when it was last saved. The old name is then only in the history, and the review no longer warns of it.

## Rules that always hold
Who may see and do what:
- Nobody gets in without a supervisor's invitation. A visitor sees no case and no calendar.
- Disabling a supervisor, or making them a registrar, withdraws their unaccepted invitations for good.
- A registrar reads the calendar, opens cases, and sees only their own.
- A supervisor can do what a registrar can, sees every case, and looks after the accounts.
- Only a supervisor changes the calendar.
- Only a case's own registrar changes its details and answers, and not while it waits for approval.
- Only a case's own registrar sends it for approval, takes it back or deletes it. A case that has ever been sent for approval is never deleted.
- Only a supervisor approves a case, and only one that has been sent for approval.
- Only a supervisor sends a case back, or hands it to another registrar.
- A registrar is sent nobody else's email address.

The estimate:
- The estimate is the months that fit the most answers. When several fit equally well, all are shown.
- "Don't know" never shifts the estimate.
- A case has one answer for each event or season, and two that are in use never share a name.
- An answer keeps the name that its event or season had when the answer was last saved.
- A reply suits its question, and a case's range is the one that its years give.
- If every answer is true, and the range and the calendar are right, the real month is in the estimate.
- The next question is the one that best halves the remaining months, and is never one that was already asked.
- Every answer that disagrees with a month of the estimate is marked.
- A supervisor approves just what they were shown. If the details, the answers or their dates have changed since, they have to look again.
- An approval fixes every month that fits best, by the case's answers and that day's calendar.
- An approved case never changes and is never deleted, even if the calendar is corrected.
- A case's history is only ever added to. Every change but a further answer adds a line, with who made it and when.
- Each approval, answer and line of history keeps the account that made it, as well as the name. No change of anyone's name can hide which account approved a case, or that it had worked on the case.

## Other rules that a user would notice
- Someone born in the month of a flood may have come before it, during it or after it. So an event's first month also fits "before", and its last month also fits "after".
- A season is made of whole months, so "not during" rules out all of them. It may run over the new year, but can't fill the whole year.
- A marked answer names each other answer that can't be true along with it, in any year. If there's none, it blames the range, or the other answers in that range.
- "Best halves" means that the least helpful answer leaves the fewest months. A question is only suggested if some answer to it would narrow the estimate.
- A question that the registrar has picked, or typed a remark for, stays until it's answered or another is picked. The remark goes with a pick. Any other question gives way to the best one when the case changes, but not when the calendar does.
- Years begin at 1900. An event can't be in the future, and a case's range stops at the month in which it was opened. A month counts as begun once it has begun anywhere on Earth.
- Only a supervisor can change a name, their own or anyone's. Histories and approvals keep the name that they were made under.
- Beside each name in a case's history and approval, a supervisor sees that account's address. A record from before accounts were kept shows its name alone.
- A supervisor may approve their own interview. If their account is or ever was the case's registrar, everyone reads "Approved by someone who worked on this case."
- An invitation belongs to whoever last sent it. People names those that a dismissal would withdraw, and asks first. One from before senders were kept belongs to nobody until it's sent again.
- An event or a season is withdrawn, and never deleted. It's then not asked about, and answers about it stop counting in cases that aren't approved. It can be restored.
- If an event or a season has been renamed since an answer was saved, the case adds: asked as “the old name”. The review warns of it, an approval fixes it, and it goes in the history if the answer is changed or removed. The answer still counts, by the calendar's dates. One from before those names were kept has no such note.
- Names of events and seasons are compared without regard to capitals, spaces of any kind, or invisible characters. An event can't be turned into a season, or a season into an event.
- A correction's line of history gives the old and the new value of each detail that changed, and of no other. The two years count as one detail, and an empty value reads "(blank)".
- A deleted case's number isn't used again.
- A case needs at least one answer before it's sent for approval, and "don't know" will do. Its registrar can take it back until it's decided. A supervisor who sends it back has to say why.
- The list of cases sums up an estimate that has more than three runs of months. The case itself shows them all.
- A search of the cases looks at the number, the name and the birthplace, and a supervisor's looks at the registrar too. It's refused if it's over about 4,000 bytes.
- Any allowed name wraps, so no page scrolls sideways on a phone.
- A wide estimate, or one whose answers disagree, can still be approved. That's the supervisor's judgment. They're told of both, and also if the estimate reaches an edge of the range, or a month outside the range fits as well.

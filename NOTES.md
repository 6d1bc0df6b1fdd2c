# Notes

No question about the spec is open.

## Rules that always hold
Who may see and do what:
- Nobody gets in without a supervisor's invitation. A visitor sees no case and no calendar.
- Disabling a supervisor, or making them a registrar, withdraws their unaccepted invitations for good.
- A registrar reads the calendar, opens cases, and sees only their own. They aren't told of another's case even as a match, or in a count of matches, and they're sent nobody else's email address.
- A supervisor can do what a registrar can, and sees every case. Only a supervisor changes the calendar, looks after the accounts, or changes a name, even their own.
- Only a case's own registrar changes its details, answers, gaps and family events, and not while it waits for approval. Only they send it, take it back or delete it.
- Only a supervisor hands a case over, sends it back or approves it, and they only approve one that has been sent.

The interview:
- The estimate is the months that fit the most answers. All that tie are shown, and every answer that disagrees with one of them is marked.
- "Don't know" never shifts the estimate. Said to a follow-up, it leaves the answer its vote, and ends follow-ups on it until its reply changes.
- If every answer, gap and date is true, and the range holds the birth, the real month is in the estimate.
- A case has one answer for each event or season, and that has one vote, with a gap or without.
- A reply suits its question, only "Before" or "After" has a gap, and a case's range is the one that its years give.
- The next question is the one that best halves the remaining months, and is never one that was already asked.
- A remark, gap or reply is saved only for the question that it was given for, or one that the registrar then picked. An answer keeps the name that it was asked by until its reply changes.
- Two events or seasons that are in use never share a name, unless the calendar takes the name of a family event. Then both count, and the review warns of it.
- A family event is asked about like the calendar's. It has a source, and is never deleted from its case. It never shows in, or affects, another case or the calendar, and never blocks a change to the calendar.
- A match never changes an estimate, and never stops a case from being opened, sent or approved.
- No button in a correction's dialog, except one that cancels, silently drops the correction.

The record:
- A supervisor approves just what they were shown. If the details, the answers, their gaps or dates, or the family events have changed since, they have to look again.
- An approval fixes every month that fits best, by the case's answers, its family events and that day's calendar. The case never changes after that, even if the calendar is corrected.
- A case that has ever been sent for approval is never deleted.
- A case's history is only ever added to. Every change but a further answer adds a line, with who made it and when.
- Each approval, answer and line of history keeps the account that made it, and the name that it had then. So no change of name can hide who approved a case, or that they had worked on it, and no later remark, gap or follow-up removes an interviewer.
- Saved cases open with the same estimates after an upgrade.

## Other rules that a user would notice
Months and gaps:
- Years begin at 1900. An event can't be in the future, and a case's range stops at the month in which it was opened. A month counts as begun once it has begun anywhere on Earth.
- An event's first month also fits "Before", and its last month also fits "After", since the birth may have been on any day.
- A season is made of whole months, so "Not during" rules out all of them. It may run over the new year, but can't fill the whole year.
- A gap is one whole number, or a lowest and a highest, from 0 to 99, in completed years or months. "Before" counts back from the event's first month, and "After" on from its last. L to H years fits the months from 12×L to 12×(H+1) away, and L to H months those from L to H+1 away.
- An answer that fits no month of the range, even by its gap, is accepted, and its mark blames the range alone. Any other mark names each answer that can't be true along with it, in any year, apart from one whose gap lies wholly before 1900. If there's none, it blames the other answers in that range.

What's asked next:
- "Best halves" means that the least helpful reply leaves the fewest months. A question is only left if some reply to it, with no gap, would narrow the estimate.
- With no question left, and fewer than two counted answers with a gap, a follow-up asks for one. It's about the counted "Before" or "After" with no gap whose month, as a gap counts from it, is nearest to any month of the estimate. A tie goes to the one answered first. After "Don't know" a gap can still be added, and removing that doesn't bring the follow-up back.
- With no question left, no counted "Before" or "After", and the estimate's ends twelve or more months apart, the interview suggests asking how long before or after an event, and a button picks its question. That's the unasked event in use, the calendar's or the family's, that's nearest to any month of the estimate, even if it lasted through all of them. A tie goes to the one that began first, and then to the one that ended first.
- A question that the registrar has picked, or typed a remark or a gap for, stays until it's answered, another is picked or the page is left. The remark goes with a pick, and a question's gap goes with a picked event. Any other question, or follow-up, gives way to the best one when the case changes, but not when the calendar does.
- After a reload, Back or a link, a case opens at its best question or follow-up. Typing is only filled in again if that's the one that it was typed under, in the same words. Otherwise a notice quotes it.

Corrections:
- Names of events and seasons are compared without regard to capitals, spaces of any kind, or invisible characters. An event can't be turned into a season, or a season into an event.
- An event or a season is withdrawn, and never deleted. Until it's restored it isn't asked about, and answers about it don't count in cases that aren't approved.
- "Withdraw" and "Restore" first save what's typed in their dialog, just as "Save" would, in the calendar and for a family event. If either part is refused, nothing changes, and the dialog keeps the typing and says why. An answer's "Remove" says so if a change that was typed goes with it.
- A family event has a name and dates under the calendar's rules, and a source of up to 200 characters. It's refused a name that's in use in its case or in the calendar, when it's added, renamed or restored. If the calendar takes its name, its dates and source can still be corrected.
- "Change the answer" keeps a gap when "Before" is changed to "After" or back, and drops it for any other reply.
- If an event or a season has been renamed since an answer's reply was given, the case adds: asked as “the old name”. An approval fixes that, and it goes in the history if the answer is changed or removed. "Change the answer" goes on showing the name that it opened with, and after a rename it saves a new remark or gap, but refuses a new reply until it's opened afresh.
- A correction's line of history gives the old and the new value of each detail that changed, and of no other. The two years count as one detail, and an empty value reads "(blank)". A gap that's added, changed or removed later has such a line, and "Don't know" to a follow-up has one too. So do adding, withdrawing and restoring a family event, with its values, and a correction in the same press has its own line first.

Review and approval:
- A case needs at least one answer before it's sent, and "Don't know" will do. Its registrar can take it back until it's decided. A supervisor who sends it back has to say why.
- Nothing in the review stops an approval, however wide the estimate is. It warns of answers that disagree, an estimate that reaches an edge of the range, a month outside the range that fits as well, a follow-up that the app would be asking, just one counted answer with a gap, and each "asked as". A question that's left, or a suggested event in the interview's words, takes the place of its tick. It lists every family event, even one that's withdrawn or has no answer.
- A supervisor may approve their own interview. If their account is or ever was the case's registrar, everyone reads "Approved by someone who worked on this case."
- "Interviewed by" goes answer by answer, and names whoever took its reply, and then whoever has since changed its remark, gap or follow-up. A new reply is its taker's alone. Each account is named once, by the first of its names in that order, so two accounts of one name are both listed.
- Beside each name in a case's history and approval, a supervisor sees that account's address, if the record has one.

Finding cases:
- Two different cases match if the person's name is the same, compared as the names of events are, and their ranges share a month. Nothing else about them matters. A case's notice, "Possibly the same person", links to five matches at most, with the approved ones first and then by highest number, and says how many more there are. Each has its number, status, registrar and estimate, as the list of cases words them, but not its family events. The review warns of how many there are. Both go by the cases as they are now, even on an approved case. The notice isn't printed, and a match adds nothing to a history.
- The list of cases sums up an estimate that has more than three runs of months. The case itself shows them all.
- A search of the cases looks at the number, the name and the birthplace, and a supervisor's looks at the registrar too. It's refused if it's over about 4,000 bytes.
- A deleted case's number isn't used again.

The rest:
- An invitation belongs to whoever last sent it. People names those that a dismissal would withdraw, and asks first. One from before senders were kept belongs to nobody until it's sent again.
- Any allowed name wraps, so no page scrolls sideways on a phone.

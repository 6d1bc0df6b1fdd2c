# Birth Months

A web app for registering a birth whose date was never recorded. A supervisor keeps the district's calendar of dated events and yearly seasons. A registrar opens a case with a broad range of years, and the app asks whichever question best halves the remaining months: "Was the birth before, during or after the great flood?" To find the year, a "before" or an "after" can have a gap, as in "she was two at the flood", and the app asks for one when its questions run out. If no answer could take one, and the year is still open, it suggests the nearest event to ask about. A registrar can also add the family's own dated events to a case, such as a brother's birth. A timeline shows the months that fit the most answers, and any answers that disagree. A supervisor then approves the estimate, which fixes it for good. If another case has the same name and an overlapping range, the case's page and its review point that out.

    ADMIN_EMAIL=you@example.com ADMIN_PASSWORD=a-long-password stet run --watch

Open http://127.0.0.1:8081, and sign in as that first supervisor. Fill in the Calendar, or load its example for a trial, and invite registrars under People. `stet run` prints their mail. Running and testing need Node 22.15 or later, and some tests need Chromium and Python.

[NOTES.md](NOTES.md) has the rules.

## Limits
- A server is one district, and its calendar has no history.
- Names that are only nearly alike, ' and ’ included, are the supervisor's to notice. They count as two events, so one memory could have two votes. That goes for family events too.
- Other spellings of a person's name aren't matched. "mina  DAS" matches "Mina Das", but "Mina Dass" and "Das Mina" don't. Nor is a second case pointed out if its range shares no month with the first.
- A registrar is only told of matches among their own cases. A supervisor is told of them all.
- A family event's source is the registrar's word. The supervisor is shown it, and the app doesn't check it.
- Accounts are invited staff, so there's no limit on what one stores. A request is limited to 2 MB.
- A handover from before cases kept their accounts shows only in the history. A supervisor who gave a case up back then, and approves it now, isn't marked as having worked on it.
- Earlier releases kept only whoever last saved an answer. That person counts as having taken its reply, even in a case that's still open.
- The review's tick, "Nothing else in the calendar can narrow it", is withheld for a gap only if no counted answer is a "before" or an "after", the estimate's ends are twelve or more months apart, and an event is still unasked. Otherwise the tick doesn't consider gaps, so one might still narrow the estimate.
- An approval fixes all the tied months, and picks no single date.
- Passing through "During" in "Change the answer", as the arrow keys do, drops the gap.
- A search misses a Bengali name whose letters are encoded another way.
- Turkish dotted and dotless I's in other capitals count as different names.
- A case can be sent back to a disabled registrar, with no warning.
- An invitation that the mail relay refuses still reads "Invited".
- A gap in years fits the same month at both ends, so true answers can leave two years.

## What's proved
Four jobs that these rules depend on are only tested:
- Looking up a case's events and seasons, in the calendar or among its family events, to ask about them or to date its answers.
- Deciding which spellings count as one name.
- Putting an estimate into words, as the list of cases and the notice of matches do.
- Showing the right question on the page, and sending each reply, remark and gap for the question that it was given for.

For every range, calendar and list of answers (share/):
- The estimate is just the months of the range that fit the most answers. No tie is left out, and it's never empty. Each answer has one vote, with a gap or without, and their order makes no difference.
- "Don't know" never shifts it, wherever in the interview it's said. Nor does an answer about something withdrawn.
- If the range holds the birth and every answer and gap is true by its event's dates, the real month is in the estimate, and no answer is marked as disagreeing. That holds whichever days of their months the birth and the events fell on.
- A gap of L to H years fits just the months from 12×L to 12×(H+1) before the event's first month, or after its last. One in months fits those from L to H+1 away.
- An answer that counts is marked just when some month of the estimate doesn't fit it.
- Two answers that count contradict each other just when no month from 1900 on fits both. That the timeline names the right ones is only tested.
- Of the questions that could narrow the estimate, the next is one whose least helpful answer leaves the fewest months. It's never one that was asked or withdrawn, and there's none only if no other could narrow it by a reply with no gap.
- A follow-up is about the counted "before" or "after" whose event is nearest to a month of the estimate, and on a tie the one answered first. It's never one that has a gap, or whose follow-up got "don't know". There's none only if no such answer is left, or two counted answers have a gap.
- An event is suggested for a gap just when no counted answer is a "before" or an "after", the estimate's ends are twelve or more months apart, and some event in use hasn't been asked. It's the one nearest to a month of the estimate, and on a tie the earlier.
- If a reply, with any gap, fits some months of the estimate, the estimate after it is just those months. So the count of months that a reply leaves comes true.

For every change that the server can make, by today's routes or later ones (src/state.stet):
- Only a supervisor approves a case, and only one that's waiting. What's saved is every month that fits best, by the case's answers, its family events and that day's calendar.
- An approved case is never changed, and one that has been sent for approval is never deleted. For a case that an earlier release saved, that rests on its history saying "Took it back" if it was taken back, as every release has written.
- Only a case's registrar sends it for approval or takes it back, and only a supervisor sends it back or hands it over.
- A registrar changes only their own cases. Only a case's registrar changes its details, answers, gaps and family events or deletes it, and not while it's waiting. While a case exists, none of its family events is deleted.
- A case has at most one answer for each event or season, each reply suits its question, and only "before" or "after" has a gap. A case that's waiting or approved has at least one.
- A case's range is the months of its years, up to the one in which it was opened. Its number is higher than any given out before, and never changes.
- While a case exists, its history is only added to, and every change but a further answer adds a line.
- Each new line of history and each approval has the time, its maker's account and address, and the name that they had then. A case that's handed over keeps the account of the registrar that it left.
- An answer has the account, address and name of whoever took its reply, and then of whoever has since changed its remark, gap or follow-up. None is dropped until the reply changes, and then it has only the new taker's.
- An approval lists just those people, with each account once. Their order is only tested.
- A reply is saved with the name that its event or season has at that moment, and the answer keeps that until its reply changes. A case, and its approval, have an "asked as" just when that name differs from the one shown.
- "Don't know" to a follow-up stays with its answer until the reply changes, and then goes.
- Only a supervisor changes the calendar or an account's name. Nothing is deleted from the calendar, and an event never becomes a season, or a season an event.

For today's routes. A new route would need claims of its own:
- An approval has the very details, range, family events, answers, gaps and months that the supervisor's page sent back as shown (src/promises.stet).
- A case can be read by just its registrar and the supervisors. They get the estimate above, or the approved one whatever the calendar says later. They also get the next question for those months, or if there's none, the follow-up or the event that's suggested for a gap (src/cases.stet).
- Adding, correcting, withdrawing or restoring a family event changes no other case and nothing in the calendar (src/promises.stet).
- One case makes no difference to what anyone gets when they read another, unless the two match. Then it changes only the matches, so never an estimate (src/privacy.stet).
- A case's matches are just the other cases that its reader may see, with the same name and a month of their ranges in common. All are counted. The first five are sent, with the approved ones first and then by highest number, and each has its own number, status, registrar and estimate (src/matches.stet).
- An approved case says whether the approving account is its registrar, or was before a recorded handover, whatever anyone is called (src/cases.stet).
- A supervisor is sent the email address that was saved with the approval, with each interviewer that it lists and with each line of history. A registrar is sent the same interviewers, and no address with them, the approval or the history (src/cases.stet).
- The list's rows and its counts by status are of cases that its reader may see, and each row is made from its own case's estimate (src/case_list.stet). That no row is missing is only tested.
- Another registrar's case makes no difference to what a registrar gets when they ask for a case. Trying to change it is refused just as if it didn't exist (src/privacy.stet). This says nothing of how long a reply takes.
- A valid request to open a case, record an answer, send for approval or approve is accepted, whatever matches the case has (src/promises.stet). That leaves out a request over 2 MB, which the server refuses. So a case with some 500 answers, with the longest reminders and remarks, can't be sent, taken back, sent back, handed over, approved or deleted. Family events and their sources count toward that size too.
- A new answer is saved as it was sent, and changing or removing one leaves the others alone. A changed reply is only saved under the name that the page sent as shown. A follow-up's gap or "don't know" is saved as it was sent, and leaves the reply alone. A new family event is saved as it was entered (src/promises.stet).

On the page (site/src/):
- An approval or a deletion of a case is only sent after a yes in a dialog.
- Each of the timeline's bars counts the answers that its months fit, and "Close up" keeps every month of the estimate in view.
- The review ticks that nothing else can narrow the estimate just when the case has no next question, and no event that's suggested for a gap.
- The supervisor's review only gives the range a tick if every month outside it, from 1900 until the case was opened, fits fewer answers than the estimate does. That the server gives it the right month of opening isn't proved, and the review's other lines are only tested.

Apart from the rules and an index of names, just one function can look inside a saved case, and it does so only for the case's registrar or a supervisor (src/access.stet). Any code on the server could search that index, so a new route that did would need a claim of its own. No route may skip the rules' proofs. The proofs trust Stet's store, its sign-in and the page's runtime, and say nothing of a call that panics.

## What's checked as it runs
- The store refuses any change that would leave two events or seasons in use with one name.
- A rule in src/state.stet refuses any change that adds, renames or restores a family event under a name that's in use in its case or in the calendar.
- Every rule in src/state.stet is also tested at each change. The proofs don't cover rows that another release saved, so a release first tests those against `State.invariants`, and won't start if one fails. That covers the answers and ranges, and not who did what.
- The server checks that the first account is a supervisor's before it names it.

## What's only tested
- The rest of the page: that it draws what it was sent, sends back what it drew, wraps long names, leaves the notice of matches out of a printout, keeps a question that's been begun while the case's page stays open, and after a reload or Back puts typing back only under its own question.
- That true answers to what the app asks place a birth within a year, with the example calendar.
- How months and gaps are put into words, and what a line of the history says.
- Which month a moment falls in, which is where a range stops and when an event is in the future.
- That a correction saves the details, the changed answer, the landmark or the family event that was typed, and that "Withdraw" and "Restore" save it too, or else change nothing. Only the step from a form's dates to a landmark's months is proved.
- That a family event never blocks a change to the calendar, and that the review warns if their names then match.
- That a follow-up, a family event, taking back, sending back, handing over and deleting are accepted when they should be, and that a case only goes to someone who can sign in.
- What a search finds, and that a very long one is refused quickly.
- That the list's search, order and total give no other case away, and that a visitor gets nothing. Case numbers do show how many the district has opened.
- That disabling or demoting a supervisor withdraws just the unaccepted invitations that they last sent.
- The rest of invitations, roles and passwords.
- Races, lost replies, crashes and restarts, in simulation. test/large_district.py runs the built server with 10,000 cases, 500 events and a case with 500 family events. test/many_matches.py opens a case that matches 10,000 others.
- A search for requests that break a rule runs 2 of its 128 seeds. It doesn't get loading the example, correcting someone's name, withdrawing an invitation or setting a password to save, so scenes test those.

`stet prove --thorough` checks the proofs, and `stet test --thorough --scripts` runs all the tests.

## Reading the code
Start with share/estimate.stet, share/gaps.stet, share/questions.stet, share/follow_ups.stet and share/suggested_events.stet, which are the method. src/state.stet has the saved data and its rules, and src/access.stet says who may do what. src/promises.stet and src/privacy.stet are only proofs. The rest of src/ exports what the screens in site/src/ call. After changing a saved type, run `stet accept`.

The page uses Stet's look, tables, dialogs, menus, toasts, tooltips and combobox. It leaves out these parts where they might have fitted:
- extra/data_table could list a case's matches, but they're five lines at most, in a fixed order.
- extra/zoomable would enlarge the timeline as a picture. "Close up" redraws it instead, with its months labeled and its captions in place.
- widgets/range_slider could choose a case's years, but typing two is quicker than finding them among some 130.
- widgets/shortcuts could answer with one key, but a stray key would then record evidence.

## Putting it online
Stet's pages are experimental, and `stet doc KNOWN.pages` lists their known bugs.

Back up before an upgrade. An earlier release can't read what this one saves.

For a hosting service, run `stet release --verify --target x86_64-linux-gnu` and then `stet deploy docker`, which adds a Dockerfile and out/backup. Ship everything in out/, and give it these settings. `stet doc DEPLOY BACKUPS` has the rest.
- HOST=0.0.0.0 serves other machines, and PORT is 8080 by default. HOSTS lists the names that people call it by, separated by commas, such as notes.example.com or a router's nas.lan or nas.fritz.box. The server refuses any other, apart from an address or a local name such as localhost.
- STET_BEHIND_PROXY=https says that a proxy in front of it handles TLS. With no proxy, as on a local network, set it to `none`. Passwords and cookies then travel unencrypted.
- DATA is the folder that it saves in, which has to be on a disk that lasts. After the first start, set DATA_THERE=1, so that it won't start empty if that disk is missing. Back it up with `out/backup --from FOLDER --to NEW_FOLDER`, and never with cp.
- ADMIN_EMAIL and ADMIN_PASSWORD add a supervisor. Use an address that's yours, since its mail can reset the password. If no supervisor can sign in, a new address adds another.
- SMTP is the mail relay's HOST:PORT, and SMTP_LOGIN is user:password@HOST if it needs a login. MAIL_FROM is the sender's address, and SITE_URL is where a mail's links lead. Without these, nobody can be invited or reset a password.

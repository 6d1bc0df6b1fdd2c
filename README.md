# Birth Months

A web app for registering a birth whose date was never recorded. A supervisor keeps the district's calendar of dated events and yearly seasons. A registrar opens a case with a broad range of years, and the app asks whichever question best halves the remaining months: "Was the birth before, during or after the great flood?" A timeline shows the months that fit the most answers, and any answers that disagree. A supervisor then approves the estimate, which fixes it for good.

    ADMIN_EMAIL=you@example.com ADMIN_PASSWORD=a-long-password stet run --watch

Open http://127.0.0.1:8081, and sign in as that first supervisor. Fill in the Calendar, or load its example for a trial, and invite registrars under People. `stet run` prints their mail. Running and testing need Node 22.15 or later, and some tests need Chromium and Python.

[NOTES.md](NOTES.md) has the rules, and the open questions.

## What's proved
For every range, calendar and list of answers (share/):
- The estimate is just the months of the range that fit the most answers. No tie is left out, and it's never empty.
- "Don't know" never shifts it, wherever in the interview it's said.
- If the range holds the birth and every answer is true by the calendar, the real month is in the estimate, and no answer is marked as disagreeing.
- An answer that counts is marked just when some month of the estimate doesn't fit it.
- Of the questions that could narrow the estimate, the next is one whose least helpful answer leaves the fewest months. It's never one that was asked or withdrawn, and there's none only if no other could narrow it.

For every change that the server can make (src/state.stet):
- Only a supervisor approves a case, and only one that's waiting. What's saved is every month that fits best, by the case's answers and that day's calendar.
- An approved case is never changed or deleted. Its estimate is read from the approval, whatever the calendar says later (src/case_view.stet).
- Only a supervisor changes the calendar, and nothing is deleted from it.
- A registrar changes only their own cases. Only a case's registrar changes its details and answers, and not while it's waiting.
- While a case exists, its history is only added to.

Apart from those rules, just one function can look inside a saved case, and it does so only for the case's registrar or a supervisor (src/access.stet). The proofs trust Stet's store and its sign-in.

## What's only tested
- Everything on the page, including the timeline's drawing, and the code that passes the proved results to it.
- That an answer is saved as it was given, and that each change writes its line in the history.
- That a supervisor approves only what they were shown, and who may send, take back, send back, hand over or delete a case.
- That no reply gives a case away to another registrar or a visitor. Case numbers do show how many the district has opened.
- Invitations, roles and passwords, and the checks on a calendar's names and dates.
- Races, lost replies, crashes and restarts, in simulation. test/large_district.py runs the built server with 10,000 cases and 500 events.

`stet prove --thorough` checks the proofs, and `stet test --thorough --scripts` runs all the tests.

## Reading the code
Start with share/estimate.stet and share/questions.stet, which are the method. src/state.stet has the saved data and its rules, and src/access.stet says who may do what. The rest of src/ exports what the screens in site/src/ call. After changing a saved type, run `stet accept`.

The page uses Stet's look, tables, dialogs, menus, toasts, tooltips and combobox. It leaves out three parts that might have fitted:
- extra/zoomable would enlarge the timeline as a picture. "Close up" redraws it instead, with its months labeled and its captions in place.
- widgets/range_slider could choose a case's years, but typing two is quicker than finding them among some 130.
- widgets/shortcuts could answer with one key, but a stray key would then record evidence.

## Putting it online
Stet's pages are experimental, and `stet doc KNOWN.pages` lists their known bugs.

For a hosting service, run `stet release --verify --target x86_64-linux-gnu` and then `stet deploy docker`, which adds a Dockerfile and out/backup. Ship everything in out/, and give it these settings. `stet doc DEPLOY BACKUPS` has the rest.
- HOST=0.0.0.0 serves other machines, and PORT is 8080 by default. HOSTS lists the names that people call it by, separated by commas, such as notes.example.com or a router's nas.lan or nas.fritz.box. The server refuses any other, apart from an address or a local name such as localhost.
- STET_BEHIND_PROXY=https says that a proxy in front of it handles TLS. With no proxy, as on a local network, set it to `none`. Passwords and cookies then travel unencrypted.
- DATA is the folder that it saves in, which has to be on a disk that lasts. After the first start, set DATA_THERE=1, so that it won't start empty if that disk is missing. Back it up with `out/backup --from FOLDER --to NEW_FOLDER`, and never with cp.
- ADMIN_EMAIL and ADMIN_PASSWORD add a supervisor. Use an address that's yours, since its mail can reset the password. If no supervisor can sign in, a new address adds another.
- SMTP is the mail relay's HOST:PORT, and SMTP_LOGIN is user:password@HOST if it needs a login. MAIL_FROM is the sender's address, and SITE_URL is where a mail's links lead. Without these, nobody can be invited or reset a password.

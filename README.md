# Birth Months

Birth Months is a web app for registering a birth whose date was never recorded. Many people know only that they were born after a great flood, or during the rice harvest. The app turns such memories into the months in which the birth most likely fell.

A district's supervisor keeps a calendar of dated events and yearly seasons. A registrar opens a case with a broad range of years, and the app asks whichever question best halves the months that remain. The estimate is the months that fit the most answers, and a timeline marks any answers that disagree. A supervisor then approves the estimate, which fixes it for good.

An answer can also have a *gap*, as in "she was two at the flood". When the questions run out, the app asks for one in a *follow-up*, or suggests an event to ask about. A case can have *family events* of its own, such as a brother's birth. Another case with the same name and an overlapping range is pointed out as a *match*.

[NOTES.md](NOTES.md) has the rules, and [AGENTS.md](AGENTS.md) is a guide to the code.

## Running it
You need Stet, and Node 22.15 or later. Run this in the project's folder:

    ADMIN_EMAIL=you@example.com ADMIN_PASSWORD=a-long-password stet run --watch

Open http://127.0.0.1:8081, and sign in with that address and password. You are the first supervisor. You can invite registrars under People, and `stet run` prints their mail.

## An example
A supervisor can hold an interview too, so you can try this alone, on a new server.

1. Go to **Calendar**, press **Load an example calendar**, and then **Load it**.
2. Go to **Cases**, and press **Open a case**. Enter the name Mina Das and the years 1975 and 1984, and press **Begin the interview**.
3. Answer the questions as they come:

   | The app asks | You answer |
   |-|-|
   | Was the birth before, during or after the great flood? | **After** |
   | Was the birth before, during or after the ferry disaster? | **Before** |
   | Was the birth during the cold fogs? | **During** |
   | Was the birth during the rice harvest? | **During** |
   | How long after the great flood ended was the birth? | Type 1 in **How many**, and press **Save the gap** |
   | How old was the child when the ferry disaster began? | Type 1 in **How many**, and press **Save the gap** |

4. The first four answers leave three Decembers, and the gaps choose between them. Press **Send for approval**, **Approve**, and then **Approve for good**.

The page now says "Approved estimate" and "December 1980".

## Limits
- A server is one district, and its calendar has no history.
- An approval fixes all the tied months, and picks no single date.
- A gap in years fits the same month at both ends, so true answers can leave two years.
- A gap might still narrow an estimate whose review ticks "Nothing else in the calendar can narrow it".
- A family event's source is the registrar's word, and the app doesn't check it.
- Events whose names are only nearly alike, even by ' and ’, count as two, so one memory could have two votes.
- Other spellings of a person's name aren't matched. "mina  DAS" matches "Mina Das", but "Mina Dass" and "Das Mina" don't.
- Turkish dotted and dotless I's in other capitals count as different names.
- A search misses a Bengali name whose letters are encoded another way.
- Passing through "During" in "Change the answer", as the arrow keys do, drops the gap.
- A case can be sent back to a disabled registrar, with no warning.
- An invitation that the mail relay refuses still reads "Invited".
- There's no limit on what an account stores, but a request is limited to 2 MB. So a case with some 500 answers or family events, with the longest texts, can't be sent, decided, taken back, handed over or deleted.
- The earliest releases kept less. Whoever last saved one of their answers counts as having taken its reply. A supervisor who handed a case over back then isn't marked as having worked on it.

## What's proved
`stet prove --thorough` checks the proofs. They trust Stet's store, its sign-in and the page's runtime, and say nothing of a call that panics.

For any range, calendar and answers:
- The estimate is just the months of the range that fit the most answers, with every tie. "Don't know", an answer about something withdrawn, and the order of the answers make no difference to it.
- If the range holds the birth, and every answer, gap and date is true, the real month is in the estimate.
- An answer that counts is marked just when some month of the estimate doesn't fit it.
- The next question best halves the remaining months, and hasn't been asked or withdrawn. A follow-up or a suggested event is the nearest one that may be asked.

For every change that the server can make, even by a route that's added later:
- Only a supervisor changes the calendar or an account's name, and nothing is deleted from the calendar.
- Only a case's registrar changes its details, answers and family events, and not while it's waiting.
- Only a supervisor approves a case, and only one that's waiting. The approval has every month that fits best, and the case never changes again.
- A case that has been sent is never deleted. For an earlier release's case, that rests on its history saying "Took it back" if it was.
- A case's history is only added to, and every change but a further answer adds a line.
- Each new line and approval says who made it, and when. An answer keeps who took its reply, who has amended it and the name that it was asked by, until its reply changes.

For today's routes and screens:
- Only a case's registrar and the supervisors can read it. A registrar isn't sent the email addresses in its record.
- Another registrar's case makes no difference to what a registrar gets when they ask for a case, and trying to change it is refused as if it didn't exist. That says nothing of how long a reply takes.
- A case's matches are just the other cases that its reader may see, with the same name and a month in common. Apart from that list, one case makes no difference to how another reads.
- A new answer is saved as it was sent, and an approval has the very details, answers and months that the supervisor's page sent back as shown.
- A valid request to open a case, record an answer, send a case or approve it is accepted, if it's within 2 MB.
- The page asks before it approves or deletes a case.

Two rules aren't proved, but are checked on every change. No two events or seasons in the calendar are in use under one name, and a family event takes no name that's in use.

## What's only tested
`stet test --thorough --scripts` runs all the tests, in about a quarter of an hour. Some need Chromium and Python.

The proved rules depend on four jobs that are only tested:
- Looking up a case's events and seasons, in the calendar or among its family events.
- Deciding which spellings count as one name.
- Putting an estimate into words.
- Showing the right question, and sending each reply, remark and gap for the question that it was given for.

These are only tested too:
- Most of what the page draws, the words of the history, the order of the interviewers, and which month it is now.
- That corrections save what was typed, and that the other valid requests are accepted.
- What a search finds, and that the list misses no case and gives no other registrar's away. Case numbers do show how many the district has opened.
- Invitations, roles and passwords.
- Races, lost replies, crashes and restarts, in simulation, and the built server with 10,000 cases.

A search for requests that break a rule runs 2 of its 128 seeds. It doesn't get loading the example, correcting someone's name, withdrawing an invitation or setting a password to save, so scenes test those.

## Stet's parts
The page uses Stet's look, tables, dialogs, menus, toasts, tooltips and combobox. It leaves out these parts where they might have fitted:
- extra/data_table could list a case's matches, but they're five lines at most, in a fixed order.
- extra/zoomable would enlarge the timeline as a picture. "Close up" redraws it instead, with its months labeled and its captions in place.
- widgets/range_slider could choose a case's years, but typing two is quicker than finding them among some 130.
- widgets/shortcuts could answer with one key, but a stray key would then record evidence.

## Putting it online
Stet's pages are experimental. Back up before an upgrade, since an earlier release may not read what this one saves.

For a hosting service, run `stet release --verify --target x86_64-linux-gnu` and then `stet deploy docker`, which adds a Dockerfile and out/backup. Ship everything in out/, and give it these settings. `stet doc DEPLOY BACKUPS` has the rest.
- HOST=0.0.0.0 serves other machines, and PORT is 8080 by default. HOSTS lists the names that people call it by, separated by commas, such as notes.example.com or a router's nas.lan or nas.fritz.box. The server refuses any other, apart from an address or a local name such as localhost.
- STET_BEHIND_PROXY=https says that a proxy in front of it handles TLS. With no proxy, as on a local network, set it to `none`. Passwords and cookies then travel unencrypted.
- DATA is the folder that it saves in, which has to be on a disk that lasts. After the first start, set DATA_THERE=1, so that it won't start empty if that disk is missing. Back it up with `out/backup --from FOLDER --to NEW_FOLDER`, and never with cp.
- ADMIN_EMAIL and ADMIN_PASSWORD add a supervisor. Use an address that's yours, since its mail can reset the password. If no supervisor can sign in, a new address adds another.
- SMTP is the mail relay's HOST:PORT, and SMTP_LOGIN is user:password@HOST if it needs a login. MAIL_FROM is the sender's address, and SITE_URL is where a mail's links lead. Without these, nobody can be invited or reset a password.

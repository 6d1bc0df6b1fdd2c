# Reviews

## 2027-01-09, at 7000e8e
I read the code and its claims, and drove the built server by its calls and in Chromium. I tried double clicks, reloads, Back, slow replies, a restart during a save, a case that changes under an open dialog, a phone and a printout. I also tried strangers, invitations, odd text, approvals that race a take-back, 10,000 approved cases, a case with 500 answers, and data from two earlier releases. I found no wrong estimate for the answers as they were saved, no change to an approved case, and no way into another registrar's case.

Each bug starts with the example calendar, and Ann's case for 1975 to 1984.

### Bugs, worst first
**1. After a reload or Back, a typed remark and gap come back under a different question.**
- Input: under the question about the great flood, type the remark "she was two at the flood" and a gap of 2 years. Before answering, add the family event "her brother's birth", Mar 1980. The flood's question stays, as it should. Reload, or go to Calendar and press Back. Press "Before".
- Right answer: "Before the great flood, by 2 years", which gives Aug 1976 to Aug 1977. NOTES.md says that a question with a typed remark or gap "stays until it's answered or another is picked". At the least, the typing mustn't move to another question.
- What it did: the heading became "…her brother's birth?", with the remark and the gap still filled in, and no notice. It saved "Before her brother's birth, by 2 years", and the estimate was Mar 1977 to Mar 1978.
- The same happened when a supervisor added an event in Jan 1980. It also happened after widening the years to 1965 and going Back, which gave Jul 1971 to Jul 1972, from the hungry months. Coming back by the list of cases does it too, and says only "What you had typed here has been put back." That way, it also happened once the flood had been answered from elsewhere.
- A question that was picked is also lost at a reload, but there the typing is only quoted.

**2. After a handover, a new remark, a gap or a follow-up takes an answer away from the registrar who recorded it.**
- Input: Ann records "After the great flood". The supervisor hands the case to Bo, who leaves the reply alone and adds the remark "on the bank". Bo sends it, and it's approved.
- Right answer: the approval names Ann as an interviewer. She took the only reply, and NOTES.md says that each answer "keeps the account that made it".
- What it did: "Interviewed by bo (bo@example.com)", fixed for good. The history shows that Ann opened the case, but nothing shows that she took the reply. Adding a gap, or "Don't know" to the answer's follow-up, did the same.

**3. A search misses a Bengali name that looks exactly like the one typed.**
- Input: open a case for "মিনা রায়", with its last letter as U+09DF. Search for that name with the letter as U+09AF U+09BC. Unicode counts these as the same text, and either can be typed or pasted.
- Right answer: the case is found. The app itself takes them for one name, since a second case under the other form is listed as a match.
- What it did: "No results".

**4. Turkish names that differ only in capitals count as different names.**
- Input: open cases for "Işık Kaya" and "IŞIK KAYA", or for "İpek Kaya" and "ipek kaya". Add the events "Kızılırmak taşkını" and "KIZILIRMAK TAŞKINI".
- Right answer: each pair of cases matches, and the second event is refused. NOTES.md says that names are compared "without regard to capitals".
- What it did: neither pair matched, and both events were accepted.

### For the owner to decide
The first four are limits that README.md or NOTES.md gives. I tried each.
- **One person can still get two approved dates, and nobody is told.** One name was approved for 1975 to 1979, and then for 1970 to 1974, with no match. Someone who dislikes an estimate is likely to give other years. "O'Neil" and "O’Neil" don't match either.
- **A match that arrives doesn't stop an approval.** While the supervisor had "Approve for good" open, another case for that name was opened and approved, for Jan 1975 to Aug 1979. The dialog said nothing of it, and approved Sep 1979 to Dec 1984.
- **A registrar isn't told of another registrar's match,** even an approved one, so they hold the whole interview first. That's the open question in NOTES.md.
- **A case with 500 answers, and the longest reminders and remarks, can't be sent.** The page says only "the request is too large". A real interview is unlikely to get there.
- **Should a case that's taken back, changed and sent again stop the first "Approve"?** With the supervisor's page open throughout, it didn't. The page and the dialog did show the new estimate.
- **Does any district still run a release as old as 0c817b5?** That one accepted "the great flood" a second time with a no-break space. Today's won't start on such data, and its log says to mend the rows in the old release. Without the duplicate, the cases opened with the same estimates.

## 2027-01-09, a second review, at 4982a0e
I looked where the review above didn't, in the built server and Chromium: the dialogs' other buttons, the keyboard, the wording of disagreements, and two supervisors editing one event or demoting each other. I also tried invitations that race a demotion, a session that ends under an open dialog, a mail relay that's down across a restart, numbers in three locales, a slow first load, and 15 open lists of 10,000 cases. In 1,500 random interviews, with gaps, family events and false replies, every estimate agreed with a model of my own. The code hasn't changed since that review, so I didn't try its bugs again.

Each bug starts with the example calendar, and Ann's case for 1975 to 1984.

### Bugs, worst first
**1. "Restore" throws away a correction that's typed in the same dialog, and brings back the wrong dates.**
- Input: Ann records "Before the great flood", by 2 years. The supervisor doubts the flood's date, and withdraws it. Later they open it in Calendar, change both years to 1980, and press "Restore".
- Right answer: the flood comes back as Aug to Sep 1980, which gives Aug 1977 to Aug 1978. The dialog shows 1980 and says "Cases in progress will follow the new dates". If Restore can't save them, it has to say so.
- What it did: the dialog closed with no notice, and the flood was in use again as Aug to Sep 1979. Ann's estimate was Aug 1976 to Aug 1977, a year out.
- A family event does the same. "Her brother's birth" was changed from 1980 to 1981, with a certificate as its source, and came back with the old year and the old source. "Withdraw" drops a typed reminder too.
- If the calendar has taken a withdrawn family event's name, typing a new one and pressing "Restore" is refused with "The calendar already has “the wedding”", which is no longer the name in the field.

**2. A reply that's changed while its event is renamed is filed under the new name, with no "asked as".**
- Input: Ann has "After the great flood". She opens "Change the answer", and under "…the great flood?" chooses "Before" and presses Save while her connection is down for a few seconds. Meanwhile the supervisor renames the flood "the landslide".
- Right answer: the save is refused, or it reads: asked as “the great flood”, and the review warns of it. NOTES.md says that an answer "keeps the name that it was asked by". A first answer with the very same timing was refused, as "reworded or withdrawn".
- What it did: it saved "Before the landslide", a question that Ann never saw. There was no note and no warning in the review, and the approval fixed it so. Only the line of history has the old name.
- It doesn't need a bad connection. If the rename comes between choosing the reply and pressing Save, the dialog's heading changes with no notice, and the result is the same.

**3. An answer that contradicts another is blamed on the range alone.**
- Input: record "After the great flood" (1979). Then pick the hungry months (1974), and record "Before".
- Right answer: its mark names "After the great flood". NOTES.md says that a marked answer "names each other answer that can't be true along with it, in any year", and blames the range only "if there's none".
- What it did: "Disagrees with the range of years, which may be too narrow." No range could fit both. The flood's answer wasn't marked, so nothing said that the two conflict until the years were widened to 1965.
- A test in src/timeline_page.tests expects this wording in a like case, so either that test or NOTES.md is wrong.

**4. Changing "Before" to "After" with the arrow keys drops the gap.**
- Input: record "Before the great flood", by 2 years. In "Change the answer", focus the Answer list, press Down twice to reach "After", and save.
- Right answer: "After the great flood, by 2 years", which gives Sep 1981 to Sep 1982, as choosing "After" directly does. NOTES.md says that the dialog "keeps a gap when "Before" is changed to "After" or back".
- What it did: the gap's box was unticked on the way past "During", and its fields went. It saved plain "After", and the estimate was Sep 1979 to Dec 1984.

### For the owner to decide
- **The review ticks "Nothing else in the calendar can narrow it" when an event outside the range would give the year.** A case for 2016 to 2025 had "Not during the monsoon", "During the cold fogs" and "During the rice harvest", which left ten Decembers. The app said to send it, with no follow-up. Yet "After the school's move" (Jan 2015), by 3 years, leaves Dec 2018 alone. A family event in Mar 2015 wasn't suggested either. The proved rule that no question is left only counts replies with no gap, and README.md doesn't say so. Should the app ask about the nearest such event, or at least not give the tick?
- **Should a typed gap go with a pick?** NOTES.md only says that the remark does. "2 years", typed under the flood, was still filled in after picking the ferry disaster.
- **A case can be sent back to a registrar who has been disabled,** and the supervisor isn't told. Nobody can work on it until it's handed over, and its page doesn't say so.
- **An invitation that the mail relay refuses looks like any other.** People still lists that person as "Invited".

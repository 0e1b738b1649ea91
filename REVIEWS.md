# Reviews

Numbers 1 to 3 of the second look have since been mended, and so have numbers 1 and 2 of the review
before it. The owner has decided that the rest stay as they are, and README.md gives them as limits.

## January 9, 2027, a second look

**No bug was found.** There are eight more things for the owner to decide. The code hasn't changed since
the review below, so its six are still open.

### What was tried

All of it was on the built page in Chromium, in places where the review below didn't look.

- About 2,300 random steps through the forms and buttons. A reopened form had what was entered, and
  saving it untouched changed nothing (700 times). The page matched a freshly loaded one (500), and Undo
  put the log back (130). No refused form changed the log, and nothing panicked.
- Logs and backups made by real builds of three earlier versions, which all opened with the same figures
  and lists. An old tab left open across an upgrade isn't allowed to save, and says so.
- Blocked storage, and a failed save followed by another tab's. Both show the warning.
- A form left open over New Year's midnight, a tab left open for two days, and a clock set back.
- Half-typed and impossible dates, odd days for an occasion, and the mention picker by keyboard.
- Paging and searching the tables, five other browser languages, and printing a list of seven pages.
- Five years of letters (1,560) with every question open. A form opens in about 2 seconds, and a key
  takes a tenth of a second at most.

### For the owner to decide

The first three matter most. Today is March 1, 2027, and each starts from an empty log.

1. **On a phone, the last change's Undo lies over the next form's Save.** At 390 by 664, with two open
   questions of ours in the log, we save a letter and at once press "A letter came". "Letter saved."
   covers most of "Cancel" and "Save letter" for up to 10 seconds. A tap on the lower right of "Save
   letter" presses Undo. The earlier letter goes, behind the form, and nothing says so. Should the offer
   go or move when a form opens?
2. **A mention that's typed but not chosen is dropped without a word.** Our letter of Jan 4 is missing.
   Logging Rosa's of Feb 24, we type "Jan 4" under "Letters it mentions", and press "Save letter". It's
   saved, and ours stays missing, since Rosa "hasn't mentioned it". Typing "January 4" or "1/4" gives
   "There's no such letter that its writer could have had", and Enter then saves the letter the same
   way. Should the form stop and ask?
3. **A visit that's recorded a day late doesn't offer all that was on its list.** A visit is planned for
   Mar 7. Rosa's letter of Feb 1 came on Feb 6, and asks "How is Mom?". Ours of today answers it, so
   it's on the list as "Not there yet". On Mar 7, "We talked" offers it to tick. On Mar 8, "Record the
   visit of Mar 7" doesn't. If our letter is never heard of, the question is back on the list on Apr 6,
   though we answered it in person. Should the form offer the list as it stood for that visit?
4. **"Reopen" erases the answer that was written down.** README.md says that it takes the question out
   of every record. We tick "Lawyer?" at a visit, with a name and a phone number as the answer, and
   later press "Reopen" to ask more. The page says only "Question reopened.", and once Undo has gone,
   10 seconds later, the number is nowhere in the log. Should the words be kept, or the page warn?
5. **An awaited letter can stop being watched for.** README.md gives both rules. Rosa says that she wrote
   on Feb 10, so that letter is missing. We log her letter of Feb 20 as Feb 10 by mistake, and correct
   it. Nothing is missing now, and the record says that she told of the letter of Feb 20. Also, if she
   says that she wrote twice on Feb 10 and one has come, the other isn't awaited. Should the correction
   bring the awaited letter back, and should a date that's given twice mean two letters?
6. **A visit that didn't happen can't be removed afterward.** One is planned for Mar 7, and a lockdown
   stops it. From Mar 8 it stays in the drawing for good, and the panel offers "Record the visit of
   Mar 7" until a later visit has passed. Should there be a way to say that it was called off?
7. **Correcting an occasion's day forgets its card.** We add a birthday on Mar 24, and log its card. It's
   really Mar 25, and the only way to change it is to remove it and add it again. The panel goes from
   "Mailed Mar 1" to "Mail it by Tuesday, Mar 9", and no form can mark the logged letter as its card.
   Should an occasion have Edit?
8. **Putting an older version back on the site drops records and returns.** README.md says so. With the
   version from before records, one saved letter dropped both, with no warning. The whole earlier log
   is then kept in the browser's storage, where the page doesn't offer it, and it's still there after
   "Erase the log". This goes with number 6 below.

## January 9, 2027, after returns were added

**No bug was found.** There are six things below for the owner to decide.

### What was tried

All of it was on the built page in Chromium, with real keys and clicks for the forms.

- 500 generated logs, with returns, records, cards and contradictory dates, against a separate model
  written from README.md. The missing list, both delays, the overlooked questions, the questions on
  the visit's list and the card's advice agreed in every one.
- Entering, retyping and clearing a return. A join and a reworded question in one edit, and its Undo.
  Double clicks on "It got there", "Stop looking", "Mark settled", "Remove", "Delete" and "Save letter".
- Erasing the log and getting it back from a backup, opening one twice, and one that's cut short,
  empty or something else. A saved log that's cut short, full storage, an edit from a second tab, and
  a browser that's killed just after a save.
- Odd text and years, February 29, the time zones of Los Angeles and Kiritimati, a phone's width, and
  printing in dark mode.
- Ten years of daily letters each way (7,300) with weekly calls. Loading or saving takes about 3 seconds.

### For the owner to decide

The first matters most. Today is March 1, 2027, and each starts from an empty log.

1. **A letter that came back counts as delivered once anything acknowledges it.** README.md says so.
   Rosa's birthday is Mar 25, and her letter of Feb 1, which came on Feb 6, asks "How is Mom?". Our
   card of Feb 10 answers that, asks "Did the photos come?", and came back on Feb 15. Her letter of
   Feb 20 says that they sent our card back, and we log that as a mention. Then:
   - The panel goes from "Mail it by Tuesday, Mar 9" to "Mailed Feb 10", so she gets no card.
   - "How is Mom?" leaves the visit's list, though she never saw the answer. So does "Tell Rosa that
     your letter of Feb 10 came back".
   - The photos are "Overlooked", by a letter "written with this in hand", though she never had it.
   - Home to Rosa goes from 7 days to 10.

   Sending the letter again leads there too. The reply's form lists the repeated question twice, with
   no sign that one came back, and ticking both acknowledges the returned letter. A return that's
   entered after "All the unmarked ones had come" isn't listed either. The brief only asks that an
   acknowledged letter stay off the missing list. Should a return still decide its card, its answers,
   the blame and the visit's list?
2. **Unticking an answer leaves the mention that the tick added.** Our letter of Jan 4 asks "Books?",
   and is missing. Logging Rosa's of Feb 24, we tick that question by mistake, untick it and save. Ours
   is no longer missing, the question is "Overlooked", and Home to Rosa is 51 days. The mention does
   show further down the form, where it can be removed. Should it go with the tick?
3. **A mistake in a record outlasts its correction.** README.md says so. We enter that Rosa wrote on
   Jan 25, and then correct that to Feb 25. A letter of Jan 25 that never existed stays on the missing
   list, and the visit's list says to ask what was in it. Likewise, an arrival date that was given to
   the wrong letter stays when the record is deleted, and keeps that letter off the missing list.
   Should the page say what it has left behind?
4. **The letter form takes an arrival date that a record contradicts.** README.md says so. A visit on
   Jan 14 says that our letter of Jan 4 had come. We edit the letter, and type Feb 12 for Jan 12. It's
   saved with no warning, and Home to Rosa is 39 days. Should that be refused?
5. **An answer that came back isn't offered when we write again.** In the first case, before Rosa's
   second letter, "We sent a letter" has no "How is Mom?" to tick unless we first choose her letter as
   a mention. So the question stays "Not there yet" after we've sent the answer again. Should it be
   offered?
6. **A saved log that can't be read is kept, but out of reach.** If "Start your own log" is pressed in
   spite of the warning, the warning goes and "Save a backup" gives the new log. The old text is still
   in the browser's storage, even after "Erase the log". Should the page offer it, and erase it?

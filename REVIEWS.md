# Reviews

## January 9, 2027, after returns were added

**No bug was found.** There are six things below for the owner to decide.

### What was tried

All of it was on the built page in Chromium, with real keys and clicks for the forms.

- 500 generated logs, with returns, records, cards and contradictory dates, against a separate model
  written from README.md. The missing list, both delays, the overlooked questions, the questions on
  the visit's list and the card's advice agreed in every one.
- Entering, retyping and clearing a return. A join and a reworded question in one edit, and its Undo.
  Double clicks on "It got there", "Stop looking", "Mark settled", "Remove", "Delete" and "Save letter".
- Erasing the log and getting it back from a backup, opening one twice, and one that's cut short,
  empty or something else. A saved log that's cut short, full storage, an edit from a second tab, and
  a browser that's killed just after a save.
- Odd text and years, February 29, the time zones of Los Angeles and Kiritimati, a phone's width, and
  printing in dark mode.
- Ten years of daily letters each way (7,300) with weekly calls. Loading or saving takes about 3 seconds.

### For the owner to decide

The first matters most. Today is March 1, 2027, and each starts from an empty log.

1. **A letter that came back counts as delivered once anything acknowledges it.** README.md says so.
   Rosa's birthday is Mar 25, and her letter of Feb 1, which came on Feb 6, asks "How is Mom?". Our
   card of Feb 10 answers that, asks "Did the photos come?", and came back on Feb 15. Her letter of
   Feb 20 says that they sent our card back, and we log that as a mention. Then:
   - The panel goes from "Mail it by Tuesday, Mar 9" to "Mailed Feb 10", so she gets no card.
   - "How is Mom?" leaves the visit's list, though she never saw the answer. So does "Tell Rosa that
     your letter of Feb 10 came back".
   - The photos are "Overlooked", by a letter "written with this in hand", though she never had it.
   - Home to Rosa goes from 7 days to 10.

   Sending the letter again leads there too. The reply's form lists the repeated question twice, with
   no sign that one came back, and ticking both acknowledges the returned letter. A return that's
   entered after "All the unmarked ones had come" isn't listed either. The brief only asks that an
   acknowledged letter stay off the missing list. Should a return still decide its card, its answers,
   the blame and the visit's list?
2. **Unticking an answer leaves the mention that the tick added.** Our letter of Jan 4 asks "Books?",
   and is missing. Logging Rosa's of Feb 24, we tick that question by mistake, untick it and save. Ours
   is no longer missing, the question is "Overlooked", and Home to Rosa is 51 days. The mention does
   show further down the form, where it can be removed. Should it go with the tick?
3. **A mistake in a record outlasts its correction.** README.md says so. We enter that Rosa wrote on
   Jan 25, and then correct that to Feb 25. A letter of Jan 25 that never existed stays on the missing
   list, and the visit's list says to ask what was in it. Likewise, an arrival date that was given to
   the wrong letter stays when the record is deleted, and keeps that letter off the missing list.
   Should the page say what it has left behind?
4. **The letter form takes an arrival date that a record contradicts.** README.md says so. A visit on
   Jan 14 says that our letter of Jan 4 had come. We edit the letter, and type Feb 12 for Jan 12. It's
   saved with no warning, and Home to Rosa is 39 days. Should that be refused?
5. **An answer that came back isn't offered when we write again.** In the first case, before Rosa's
   second letter, "We sent a letter" has no "How is Mom?" to tick unless we first choose her letter as
   a mention. So the question stays "Not there yet" after we've sent the answer again. Should it be
   offered?
6. **A saved log that can't be read is kept, but out of reach.** If "Start your own log" is pressed in
   spite of the warning, the warning goes and "Save a backup" gives the new log. The old text is still
   in the browser's storage, even after "Erase the log". Should the page offer it, and erase it?

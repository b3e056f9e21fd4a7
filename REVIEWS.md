# Reviews

## 2027-01-08, at 8a2574b

**No bug was found.**

### What was tried

All of it was on the released site, in Chromium.

- About 1,700 random steps on 51 trips of up to 12 friends: debts, bills, changes, deletions, ticks,
  part payments, lines, leavers, newcomers, Undo, reloads and links. After each, a separate model
  checked what everyone owes, the lines and order of the payments, the stuck groups' amounts and the
  copied list.
- Odd amounts in six languages, part payments that are too large or aren't amounts, a bill of
  9,999,999.99, and names with emoji, markup, Hebrew and invisible characters.
- Double clicks and taps on Save and Part paid, double clicks on Remove and Join, and Ctrl+Z behind
  a form.
- A frozen tab, and one brought back with Back, after another tab's change. Full storage, a saved
  trip cut short, a link cut at every length, and a trip replaced by a link and brought back by Undo.
- Twelve friends at 390 by 800, 740 by 360 and 1280 by 800. With 2,400 bills, the page opened in
  under 3 s, and each change took under half a second.

### For the owner to decide

Each of these was seen, and could hurt someone, but may be what's wanted. The worst is first.

1. **A part payment can send the rest of that payment to someone else.** Dev owes Cleo $30, Elif owes
   Ana $30, and Cleo owes Ben $20. All but Elif are joined. The list is "Dev pays Ana $30.00". Note $10
   on it, and the list becomes "Dev pays Ben $20.00". The net positions are right. But Ana was going
   to be paid in full, and is now the one left waiting for Elif, with no word of the change. Should
   the plan keep its old payments where they're just as good?
2. **A bill that's deleted after a sharer has left still leaves their share owed.** Cleo owes Ben $30,
   and Ana pays $90 for all three, evenly. Ben is square, so remove him. Then delete the bill, which
   now says $60. Cleo still pays Ana $30, "Carried over when Ben left", though the bill was all that
   anyone owed Ana. That follows the rules for leaving, but rule 9 in README.md says that a deleted
   bill leaves no trace. Should the page warn, when a bill that has shrunk is changed or deleted?
3. **A link with one character changed can open with other amounts.** Ana owes Cleo $50, and Ben owes
   her $30. Each of that link's 136 characters was changed in turn. 22 of those links opened with no
   warning, and 8 had a different amount, such as "Ana pays Cleo $9.04". Links that were cut short
   were all refused.
4. **A go-between who has only lines is removed with no question.** Ana owes Cleo $50, and both are
   joined only to Ben. One press on Ben's × leaves the $50 with no way to be paid, and Friends says
   nothing. A friend who has a debt gets a question that warns of this. Undo brings Ben back.
5. **What was typed is easily lost.** One click beside a half-filled bill drops it, with no question
   and no Undo. A new name is lost if the page is reloaded before its field is left.
6. **A saved trip that can't be read isn't offered back.** The page says so and shows a sample. After
   the first change the notice goes, and the old text is only in the browser's storage.
7. **Two friends can look the same, and one can look nameless.** Beside "Ana", the page accepts "Аna"
   with a Cyrillic А, and "Ana" followed by a blank Braille cell (U+2800). It accepts that cell alone too.

## 2027-01-08, at 1647966

**No bug was found.** This review looked where the one above didn't.

### What was tried

All of it was on the released site, in Chromium.

- Rule 7, with real upgrades. Four earlier versions (2c1742c, 572c257, 2ae0276 and fc2996e) were built,
  and made 60 trips, each with a split bill, and 146 ticks in all. Every save and link opened today
  with the same payments and ticks. A tab of 2ae0276 that was left open didn't overwrite a newer bill.
- The untangling of 220 random trips, 2,265 steps in all. A separate model did what each caption said,
  and compared the arrows, their labels and their count, and the ending with the list of payments.
- The page's JavaScript against exact arithmetic: 2,000 spread bills with totals and amounts of up to
  10,000,000, and the money moved by 150 plans against the least possible.
- Reopening an amount in 16 languages, and 16 ways to write one. Switching a bill's way over a bad
  field, refused renames, a held Enter or Backspace, and notes with a NUL or half an emoji.
- Links with a query or trailing punctuation, opened over a form or in a second tab. Storage that's
  blocked or cleared, a saved trip that needs mending, and the limit of 500 billion.
- Drags in windows from 320 to 2,560 wide, and double taps on a row that has Delete open under it.
  With 12 friends, 132 debts and the processor slowed six times, nothing tried took over 1.4 s.

### For the owner to decide

These are in addition to the seven above. Each was seen, and the worst is first.

1. **A tie can leave the wrong friend waiting.** Add Ana, Ben, Cleo and Dev. Ana owes Dev $50, and Cleo
   owes Ben $50. Ana is joined to Ben and to Dev, and Cleo to nobody. The list is "Ana pays Ben $50.00"
   and "Cleo still owes Dev $50.00". Dev never lent to Cleo, and "Ana pays Dev" is just as cheap. It's
   settled that left-overs aren't shared out, but should a tie go to the debt that was entered?
2. **An old link to the same trip drops the later ticks, and Undo may not bring them back.** In a trip
   called Rome, Ana and Ben owe Cleo. Copy the link, tick Ana's payment, and open the link in a second
   tab. It asks "Replace your trip with “Rome”?", and doesn't say that a payment will be forgotten.
   Replace, and tick Ben's in the first tab. Now Ana is asked to pay again, and neither tab's Undo
   reaches her tick. Should the question say what would be lost?
3. **On a large phone held sideways, the board is too small to read, and drags miss.** With eight friends,
   at 915 by 412, its amounts are under 4 pixels high, and the board changes size as a drag in Lines
   begins. Six of nine drags to where a friend had been drew nothing, as at 932 by 430. None joined the
   wrong pair, and the lists beside the board are readable.
4. **Backspace in an empty field of Lines removes a line.** The ticks become repayments, and the plan is
   worked out afresh, with no question. Ctrl+Z does nothing in that field, though the Undo button works.
5. **Names that start alike look the same on the board.** "Alexander Brown" and "Alexander King" are both
   "Alexander…" at 1280 by 900, and differ only in color and amount. The payments give them in full.
6. **At a width of 320, the page scrolls sideways** by 23 pixels, and its name overlaps Undo. It doesn't
   scroll at 344.

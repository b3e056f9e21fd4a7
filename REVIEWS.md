# Reviews

## 2027-01-08, at 8a2574b

**No bug was found.**

### What was tried

All of it was on the released site, in Chromium.

- About 1,700 random steps on 51 trips of up to 12 friends: debts, bills, changes, deletions, ticks,
  part payments, lines, leavers, newcomers, Undo, reloads and links. After each, a separate model
  checked what everyone owes, the lines and order of the payments, the stuck groups' amounts and the
  copied list.
- Odd amounts in six languages, part payments that are too large or aren't amounts, a bill of
  9,999,999.99, and names with emoji, markup, Hebrew and invisible characters.
- Double clicks and taps on Save and Part paid, double clicks on Remove and Join, and Ctrl+Z behind
  a form.
- A frozen tab, and one brought back with Back, after another tab's change. Full storage, a saved
  trip cut short, a link cut at every length, and a trip replaced by a link and brought back by Undo.
- Twelve friends at 390 by 800, 740 by 360 and 1280 by 800. With 2,400 bills, the page opened in
  under 3 s, and each change took under half a second.

### For the owner to decide

Each of these was seen, and could hurt someone, but may be what's wanted. The worst is first.

1. **A part payment can send the rest of that payment to someone else.** Dev owes Cleo $30, Elif owes
   Ana $30, and Cleo owes Ben $20. All but Elif are joined. The list is "Dev pays Ana $30.00". Note $10
   on it, and the list becomes "Dev pays Ben $20.00". The net positions are right. But Ana was going
   to be paid in full, and is now the one left waiting for Elif, with no word of the change. Should
   the plan keep its old payments where they're just as good?
2. **A bill that's deleted after a sharer has left still leaves their share owed.** Cleo owes Ben $30,
   and Ana pays $90 for all three, evenly. Ben is square, so remove him. Then delete the bill, which
   now says $60. Cleo still pays Ana $30, "Carried over when Ben left", though the bill was all that
   anyone owed Ana. That follows the rules for leaving, but rule 9 in README.md says that a deleted
   bill leaves no trace. Should the page warn, when a bill that has shrunk is changed or deleted?
3. **A link with one character changed can open with other amounts.** Ana owes Cleo $50, and Ben owes
   her $30. Each of that link's 136 characters was changed in turn. 22 of those links opened with no
   warning, and 8 had a different amount, such as "Ana pays Cleo $9.04". Links that were cut short
   were all refused.
4. **A go-between who has only lines is removed with no question.** Ana owes Cleo $50, and both are
   joined only to Ben. One press on Ben's × leaves the $50 with no way to be paid, and Friends says
   nothing. A friend who has a debt gets a question that warns of this. Undo brings Ben back.
5. **What was typed is easily lost.** One click beside a half-filled bill drops it, with no question
   and no Undo. A new name is lost if the page is reloaded before its field is left.
6. **A saved trip that can't be read isn't offered back.** The page says so and shows a sample. After
   the first change the notice goes, and the old text is only in the browser's storage.
7. **Two friends can look the same, and one can look nameless.** Beside "Ana", the page accepts "Аna"
   with a Cyrillic А, and "Ana" followed by a blank Braille cell (U+2800). It accepts that cell alone too.

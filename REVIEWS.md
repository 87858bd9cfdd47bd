# Reviews

## 9 January 2027, of commit 5f9ef6b

Two bugs, both in adding mails at *Learners*. All that's below was seen in the built page, in
Chromium. "Ada's copy" is these four lines, and the table is Sprout unless another is given.

    Answers from: Ada
    Learner number: 7
    x plus y times z: x plus y
    not y equals z: not sure

### Bug 1: a file's last answers are dropped without a warning, if it's in another encoding

**Input.** Save the table `left: fois`, `left: plus`, `left: égal`, and drop this saved mail at
*Learners*. It's whole and undamaged: "=C3=A9" is how a quoted-printable mail writes "é".

    Subject: operators
    Content-Type: text/plain; charset=UTF-8
    Content-Transfer-Encoding: quoted-printable

    Answers from: Ada
    Learner number: 7
    x plus y fois z: y fois z
    x plus y =C3=A9gal z: y =C3=A9gal z
    x =C3=A9gal y fois z: x =C3=A9gal y

    Merci

**Right answer.** Ada is added with 3 answers, or the file is refused. README.md says that a whole
mail can be dropped, and that only its own text is passed over.

**What it did.** It said "Added Ada, with 1 answer." *Surprises* has only "fois" and "plus", with
nobody surprised, though her last two answers are against the table.

It takes a copy whose accented answers all come last, and others are refused. With `ask: fois, plus`
in that table, three learners each answered the round and two more questions. Each lost those two.

**The same in Shift-JIS.** Under `left: times`, `left: プラス`, drop a Shift-JIS file of Ada's first
two lines, "x times y times z: x times y" and "x プラス y times z: x プラス y". README.md says that an
answer that isn't UTF-8 gets the file refused. The page said "Added Ada, with 1 answer."

### Bug 2: a correction that quotes the earlier mail ends with the earlier answers

**Input.** Add Ada's copy. Then paste her reply, which is the ticket's cases 4 and 6 together:

    Sorry, use this one.
    Answers from: Ada
    Learner number: 7
    x plus y times z: y times z
    not y equals z: not sure

    On Friday, Ada wrote:
    > Answers from: Ada
    > Learner number: 7
    > x plus y times z: x plus y
    > not y equals z: not sure

**Right answer.** A designer who does as the dialog says ends with the correction, so "times" and
"plus" has surprised 0, not sure 0, agreed 1. If the page asks about each copy, it says which is which.

**What it did.** It asked twice, in just the same words: "Replace the answers from Ada? The pasted
copy has 2 answers, and disagrees with the one that’s here. … choose the one that was sent last." The
pasted mail was sent last, so Replace is the answer each time. It then said "Replaced the answers from
Ada. Replaced the answers from Ada.", and *Surprises* has 1, 0, 0, from the answer that she withdrew.

If the reply is the first mail that's pasted, it asks once, and Replace again gives 1, 0, 0. The
correction is only kept by choosing "Keep what’s here" at the last dialog, and nothing says so.

### For the owner to decide

These follow README.md's rules or its stated gaps, but could hurt someone.

1. **Should *Surprises* count answers about another language?** Answer all of Sprout, and accept a
   link to a language with "not", "times", "plus", "equals" and "and". Before anyone has answered
   it, *Surprises* has 1 learner, 14 pairs asked and 6 surprises. A sent copy names no language
   either, so one from a learner who missed the link counts in the same way.
2. **Should some sign-offs and postscripts still get a mail refused?** The ticket says that a
   sign-off makes no difference. Straight after Ada's copy, each of these gives "Nothing was added":
   "x cierto gracias y saludos", "dudas y comentarios: no" and "not y equals z: no idea, sorry". So
   does a subject line of "Answers from: Ada" above it, and a saved mail with an HTML part that has
   a line "Answers from: Ada&lt;br&gt;".
3. **Should a postscript that reads as an answer be kept as one?** After Ada's copy and a blank line,
   "About not y equals z: not sure" becomes a third answer, about an operator "about not". One of her
   answers that she quotes there with ">" is added again, and her next real copy then disagrees with
   what's saved. Such text was accepted before the ticket too.
4. **Should the outcome say when text that looks like answers is passed over?** After Ada's copy,
   these are all dropped, with just "Added Ada, with 2 answers.": an answer cut to "x times y", the
   line "X times y plus z: x times y - I think", and a second learner's whole copy that's quoted with
   "|", or that's run together on one line after a greeting.
5. **Should a learner who returns to a language get their answers back?** After links to C, to D and
   to C again, with an answer to each, they're at question 1 as "Learner 1 (2) (2) (2)". They have a
   new number, so the designers would count them twice, and after a drill as if they were untaught.
6. **Should a revised link offer a learner "Keep my table"?** It opens *Table*, which gives them the
   rules. They can then undo and answer again, and that counts as what they expected.
7. **Should a copy that's only shorter be asked about?** If a learner undoes their last answer and
   sends again, the outcome is "There’s nothing new from Ada.", and the undone answer still counts.

### What else was tried, and held

- **The proved rules, against a separate model,** under 14 random tables with every kind of operator
  and names in five scripts: 168 groupings, and 28 learners who went from a link through the round,
  Undo, *Ranking*, its circles and *Drill* to a mail that was pasted twice, and *Surprises*.
- **Mails:** sign-offs in other scripts, double spacing, a byte order mark, Windows-1252, and a paste
  with a picture in it. A file that's empty, in UTF-16 or has a name in Windows-1252 is refused, though
  as "There are no answers in that."
- **Tables and keys:** odd names and symbols, names that could be heard in two ways, expressions of
  100 and 101 operators, the number pad, digits with Shift, and Caps Lock.
- **Saving:** two tabs taking turns, *Ranking* in another tab, and storage that's full. Saved answers
  that were cut short by hand give an empty start with no notice, and are kept under another key.
- **The largest input:** 60 operators, and 10 learners with 3,595 answers each. The paste took 2.9 s,
  *Surprises* 2.3 s, *Ranking* 0.7 s and an answer 0.3 s.
- **Not tried:** a real screen reader, "Read aloud", and any browser but Chromium.

## 9 January 2027, a second review, of commit c13d5ef

This one looked where the first didn't: the focus, "Read aloud", the browser around the page, and a
large class. It found one small bug, which loses no answers. The code hasn't changed since the first
review, so its two bugs are still open. All that's below was seen in the released page, in Chromium.
The numbers carry on from the first review's.

### Bug 3: "Rows per page" vanishes as it's used, and the focus jumps to the top of *Surprises*

**Input.** Save the preset C at *Table*, and answer its 72 questions with 1. At *Surprises*, Tab to
"Rows per page", under "1–25 of 44". Press the down arrow once, as one does to hear the next choice.

**Right answer.** It says 50 and keeps the focus, and the up arrow goes back to 25. SPEC.md asks for a
page that's friendly to a screen reader, and can be read by keyboard.

**What it did.** It showed all 44 rows, and the control was gone. Nothing was announced. The focus
went to the top of the screen, so the next Tab reached "Copy this list as text", above the table that
was being read. The control only came back after leaving *Surprises* and returning.

### For the owner to decide

8. **Should the warning on a link be heard on the way to its button?** Save a table of your own, and
   open a link to another. The focus is on the heading, and Tab goes to "Start the questions". "This
   replaces the table…" is plain text between them, and is neither announced nor the button's
   description. So Tab and Enter lose a designer's table unwarned, and Back doesn't restore it.
9. **Should "Added" outlast a crash?** Save a table, add Ada's copy, and kill the browser 1, 4, 10 or
   30 s after "Added Ada, with 2 answers." On restarting, she's gone. A learner added 75 s before was
   kept. `stet doc storage.slot` warns of this, but README.md's Limits don't.
10. **Should a question that another tab has changed be announced?** In one tab, hear "Question 2 of
    35. not y equals z". Answer it in a second tab, and go back to the first. It shows "x times y plus
    z", but its status line still has question 2. Pressing 2 is recorded against "times" and "plus",
    with no word of the change.
11. **Should deleting the current learner hand the questions to someone whose answers were sent?** Add
    Ada's copy, and delete the empty "Learner 1". The focus goes to "Answering now: Ada". A designer
    who then tries a question adds to her answers, and her own copy gives "There’s nothing new from Ada."
12. **Should the *Questions* link on an invitation lead to Sprout?** A new learner who opens a link has
    "Questions" in the navigation, marked as the current page. Following it drops the invitation, and
    asks about Sprout. With question 1 above, those answers can then count for the real language.
13. **Should "Try an expression" know a decimal number?** Under `left: times *`, `left: plus +`,
    `left: joined with .`, "1.5 times x" groups as "1 joined with (5 times x)". Under Sprout it's
    refused with "No operator has the symbol .. Put spaces between symbols."
14. **Should Undo say which answer it took?** Answer a round, Keep going, and answer one more. Accept a
    revised link with a new round, and press U. It says "Taken back." and repeats the question that
    was already showing, though the answer that it removed was to another.
15. **Should "Read aloud" say a screen's first question?** With it on, go from *Questions* to *Drill*.
    The voice says nothing until a key is pressed. It says nothing at *Ranking* either.
16. **Should these names and symbols work?** `postfix: squared ²` and `prefix: sum Σ` are saved with no
    symbol, as operators named "squared ²" and "sum σ". An operator "bit_and" can be called "bit and"
    in an `ask:` line, but not in a typed reply or in "Try an expression".

### What else was tried, and held

- **The keyboard:** 5,400 random steps of keys, pastes, links, Back and reloads, with no crash. The
  focus was only dropped on leaving an open dialog by Back or a link, and on dismissing a notice. The
  number keys still answered after Back and after a notice. Also Undo from a button that it removes,
  a held Enter on Undo, and bursts of keys at *Questions* and *Drill* with the processor slowed 20 times.
- **What's heard:** Chromium's accessibility tree of *Questions*, *Surprises* and an invitation, and
  the words that "Read aloud" hands to the voice.
- **The browser:** a folder with a space and an accent, plain http, storage that's blocked or in the
  first version's form, Back after another tab's changes, Back during "Replace?", a download, and each
  screen at 320 pixels. Two copies of the page in different folders of one host share their storage.
- **Odd input:** learners' names that look like a sheet's lines or like HTML, learner numbers that are
  negative or near 2⁶³, and the caret's place after a mistake in a table that has emoji.
- **A large class:** under 28 operators, 300 learners with 30 answers each took 2 s to paste, or 4.5 s
  as 300 files, and 0.3 s at *Surprises*. Sixty files of all 598 answers took 4.3 s.
- **Not tried:** a real screen reader, a real voice, and any browser but Chromium.

# Reviews

## 2027-01-09, of 78ba898

### What was tried
- The built server against a separate model, for 6,000 random steps of proposing, reviewing, accepting and undoing, with 43 kills. Each undo was sent three times at once, and 26 came after a mark had been changed and changed back. Marks, scores, statuses and links all agreed.
- Strangers, repeated and disabled invitations, and restarts with a member's address as ADMIN_EMAIL. Odd pasted tables, rows, trees and names.
- The page in Chromium, by mouse and touch, at several sizes: reloads, a lost reply across a restart, and changes under an open dialog. The table of 68 marks and ten trees.
- The largest study, whose scores and forecast on the page matched a separate count. With 1,000 open corrections of 100 marks, each of four screens opened within 2 s.

No wrong score was found, nor a way round the second reviewer, nor a fault in undoing.

### Bugs, worst first
**1. The first click on a mark misses, and a second in the same place changes a different mark.**
- Input: as the lead, load the sample and leave it a draft. In Chromium at 1280 by 800, open the table afresh, scrolled to the top. Click Anchiornis's “Sickle claw on second toe” twice without moving the mouse, 0.2 s or 1 s apart.
- Right: that mark goes from unknown to present to absent, and no other changes. The page says “Click a mark to change it”, and two clicks are how an unknown is made absent.
- Seen: the first press scrolls the page by 71 pixels and changes nothing. The second saves Anchiornis's **“Short tail”** as unknown, where it was absent, with no warning. A draft has no history to show that, and once review opens it takes a reviewed correction to put back.
- It happens when the foot of the table is below the window, and by touch too, as at 390 by 800. It didn't at 1920 by 950. An open study also loses the first click: at 1366 by 650, Mei's “Vaned wing feathers” opens nothing, and a second click opens the form for “Arm nearly as long as leg”.

**2. Two quick clicks on a draft's mark move it three steps, back to where it was.**
- Input: in the same draft, scroll until the whole table shows. Click Anchiornis's “Sickle claw on second toe” twice, fast enough to be a double click (tried at 0.3 s and 0.45 s apart).
- Right: absent, as it is after two slow clicks.
- Seen: three changes are saved, and it ends as unknown again, with no message. A present or an absent mark also ends as it began.

**3. Two trees can have names that differ only in the kind of apostrophe.**
- Input: add the trees `Xu's tree` and `Xu’s tree`, in a draft or by two accepted proposals. Word processors and phones type the second.
- Right: the second is refused. NOTES.md says that these names “ignore single quotes”, and that no change gives two trees the same name.
- Seen: both are saved. So are the traits `Meckel's groove` and `Meckel’s groove`, by a paste or in an open study, where neither can be removed and each counts toward the scores. A tree named U+202E followed by `eert s'uX`, which reverses into the first name, is saved too.

### For the owner to decide
- **A mistaken acceptance that changed the lead can't be undone.** This is the open question in NOTES.md. Bo and Cy approve Anchiornis's “Long feathers on the foot” to absent, and Bo accepts it: 20, 21 and 20. His undo is refused at once. So is undoing 68 marks of a wholly unknown species that broke a tie, and those have to be made unknown one at a time, which is the chore that the ticket set out to end.
- **Renaming changes who the history appears to name.** Bo and Cy approve a correction, and Bo accepts it. Bo renames himself “Dr B”, and Cy then takes “bo”. The old entry now has the approvers “Dr B” and “bo”, and nothing shows that Cy was one. With a Cyrillic а, Cy can also take “аnn”, so that Ann seems to have approved her own correction. README.md's Limits allow that.
- **“Paste a row” needs a cell before the first heading, and doesn't say so.** Its dialog says to put the traits' names in the first row. Case 7's twelve headings and Yi's row, with nothing added, get “Yi has 12 marks, but needs 11.” They work with `Species,` in front.
- **A small table with no headings can still lose a species.** `Mei,1,0,-`, `Yi,0,1,?` and `Dilong,1,1,1` give a draft of Yi and Dilong, with traits named “1”, “0” and “-”. That's within README.md's limit, since a dash isn't a mark.

## 2027-01-09, of 67598f0

This looked where the review above didn't. The code is the same, so that review's three bugs are still open.

### What was tried
- In Chromium: the table by keyboard, copying and printing it, and clicks on a slow or dropped network. The form for many marks across a reload, Back, a restart and an ended session. Two leads working on one tree, a second objection during “Accept anyway”, People and the account screen, and two accounts in one browser.
- Invitations that were replaced, reused or deleted, and a mail relay that was down across a restart and then refused one address. Two leads disabling each other at once.
- Each data file cut short, emptied, removed or changed by one bit. A linked folder, a missing one with DATA_THERE, and two servers on one folder. Wherever data was lost, the server said so or refused to start.
- Pastes with a byte order mark, lone CRs, semicolons and quoted genera, and trees as other programs write them. Each was read rightly or refused.
- The largest study after 900 accepted corrections, and a discussion of 900 comments. The history opened in about 4 s, and four other screens within 2 s.
- Backups weren't tried. `stet release` passed, but this machine lacks the tools for its `--verify` and for `stet deploy docker`, which makes out/backup.

No wrong score was found, nor a way round the second reviewer.

### Bugs, worst first
**1. Copying from the table gives a blank for every mark, and says that it worked.**
- Input: load the sample. Move the focus to the table, press Ctrl+A and Ctrl+C, and paste the result anywhere. A block that's selected with Shift and the arrows does the same.
- Right: the marks, in some form that tells present, absent and unknown apart. Or else the page says that they can't be copied.
- Seen: the page says “Copied 120 cells”. The clipboard has the twelve traits' names and 108 empty cells, though 91 of those marks are known. A blank means unknown to this app, so the copy reads as a table in which nothing is known. There's no other export.

**2. The keyboard's cursor goes out of sight behind the traits' names, and Enter then changes a mark that can't be seen.**
- Input: as the lead, load the sample, leave it a draft, and add the trait “Second toe bears an enlarged, sickle-shaped claw”. In Chromium at 1024 by 1000, move the focus to the table's first cell. Press → nine times, ← seven times, and then Enter.
- Right: the table scrolls to keep the cursor's mark in view, as it does going right, so that the lead sees what Enter changes.
- Seen: the cursor and all of Beipiaosaurus's column are hidden behind the names. The first column in view is Caudipteryx's. Enter saves Beipiaosaurus's “Vaned wing feathers” as unknown, where it was absent, and a draft has no history to show that.
- It takes a long trait's name and a table that scrolls sideways. The cursor was hidden at 1440 by 900 too, with 50 species.

**3. A draft's table can't be pasted again if a species' name differs only in case, or by a space that can't be seen.**
- Input: load the sample, and paste its own table with `MEI` for `Mei`. `'Mei'` does the same, and so does `Mei` followed by a no-break space.
- Right: it's saved, and the trees stay. NOTES.md says that names are compared without regard to those, and adding a species `MEI` is refused with ““Mei” is already in the table.”
- Seen: “These aren't the species that the trees have. Remove the trees first, or add and remove species one at a time.” It doesn't say which species. So a lead who has mended a capital in their spreadsheet is told to delete their trees.

**4. A lead is stopped by a change to a tree that came before they began their proposal.**
- Input: with the sample open for review, a lead has Trees on their screen while another adds Yi beside Mei. Eight seconds later, the first opens “Anchiornis as an early bird” to edit it, renames it, gives a reason and presses Propose.
- Right: it's proposed. NOTES.md says that an author is stopped if the tree “changes while they write their proposal”, and that other changes don't stop them.
- Seen: “That wasn't saved, because this has changed since you opened it”, though nothing has. A second press works, and nothing is lost.

### For the owner to decide
- **A disabled lead's invitations still work.** A lead invites a new address as a lead, and is then disabled. The link still sets a password, and that account signs in as a lead. So disabling a stolen account doesn't shut the thief out, unless their invitations are deleted too. People lists those, but doesn't say who sent them.
- **One stray click can lose a proposal that's being written.** A click just outside the dialog for a mark or a new tree closes it without asking. The specimen, the reasoning or the typed tree is gone when it's opened again. In the form for many marks, Cancel is beside Propose and drops every entry without asking, though a link, Back and signing out all ask first.

# Reviews

## 2027-01-09, of 78ba898

### What was tried
- The built server against a separate model, for 6,000 random steps of proposing, reviewing, accepting and undoing, with 43 kills. Each undo was sent three times at once, and 26 came after a mark had been changed and changed back. Marks, scores, statuses and links all agreed.
- Strangers, repeated and disabled invitations, and restarts with a member's address as ADMIN_EMAIL. Odd pasted tables, rows, trees and names.
- The page in Chromium, by mouse and touch, at several sizes: reloads, a lost reply across a restart, and changes under an open dialog. The table of 68 marks and ten trees.
- The largest study, whose scores and forecast on the page matched a separate count. With 1,000 open corrections of 100 marks, each of four screens opened within 2 s.

No wrong score was found, nor a way round the second reviewer, nor a fault in undoing.

### Bugs, worst first
**1. The first click on a mark misses, and a second in the same place changes a different mark.**
- Input: as the lead, load the sample and leave it a draft. In Chromium at 1280 by 800, open the table afresh, scrolled to the top. Click Anchiornis's “Sickle claw on second toe” twice without moving the mouse, 0.2 s or 1 s apart.
- Right: that mark goes from unknown to present to absent, and no other changes. The page says “Click a mark to change it”, and two clicks are how an unknown is made absent.
- Seen: the first press scrolls the page by 71 pixels and changes nothing. The second saves Anchiornis's **“Short tail”** as unknown, where it was absent, with no warning. A draft has no history to show that, and once review opens it takes a reviewed correction to put back.
- It happens when the foot of the table is below the window, and by touch too, as at 390 by 800. It didn't at 1920 by 950. An open study also loses the first click: at 1366 by 650, Mei's “Vaned wing feathers” opens nothing, and a second click opens the form for “Arm nearly as long as leg”.

**2. Two quick clicks on a draft's mark move it three steps, back to where it was.**
- Input: in the same draft, scroll until the whole table shows. Click Anchiornis's “Sickle claw on second toe” twice, fast enough to be a double click (tried at 0.3 s and 0.45 s apart).
- Right: absent, as it is after two slow clicks.
- Seen: three changes are saved, and it ends as unknown again, with no message. A present or an absent mark also ends as it began.

**3. Two trees can have names that differ only in the kind of apostrophe.**
- Input: add the trees `Xu's tree` and `Xu’s tree`, in a draft or by two accepted proposals. Word processors and phones type the second.
- Right: the second is refused. NOTES.md says that these names “ignore single quotes”, and that no change gives two trees the same name.
- Seen: both are saved. So are the traits `Meckel's groove` and `Meckel’s groove`, by a paste or in an open study, where neither can be removed and each counts toward the scores. A tree named U+202E followed by `eert s'uX`, which reverses into the first name, is saved too.

### For the owner to decide
- **A mistaken acceptance that changed the lead can't be undone.** This is the open question in NOTES.md. Bo and Cy approve Anchiornis's “Long feathers on the foot” to absent, and Bo accepts it: 20, 21 and 20. His undo is refused at once. So is undoing 68 marks of a wholly unknown species that broke a tie, and those have to be made unknown one at a time, which is the chore that the ticket set out to end.
- **Renaming changes who the history appears to name.** Bo and Cy approve a correction, and Bo accepts it. Bo renames himself “Dr B”, and Cy then takes “bo”. The old entry now has the approvers “Dr B” and “bo”, and nothing shows that Cy was one. With a Cyrillic а, Cy can also take “аnn”, so that Ann seems to have approved her own correction. README.md's Limits allow that.
- **“Paste a row” needs a cell before the first heading, and doesn't say so.** Its dialog says to put the traits' names in the first row. Case 7's twelve headings and Yi's row, with nothing added, get “Yi has 12 marks, but needs 11.” They work with `Species,` in front.
- **A small table with no headings can still lose a species.** `Mei,1,0,-`, `Yi,0,1,?` and `Dilong,1,1,1` give a draft of Yi and Dilong, with traits named “1”, “0” and “-”. That's within README.md's limit, since a dash isn't a mark.

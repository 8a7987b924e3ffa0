# Fossil Trait Review

This is a web app for a research team that shares one table of fossil traits and a few candidate family trees. The table marks each species' traits as present, absent or unknown. The app draws each tree and scores it by Fitch's method, which counts the fewest gains and losses of traits that would explain the table. The tree with the lowest score leads.

Researchers correct the table by citing a specimen, and they review one another's corrections. Most corrections need one reviewer. **A correction that would change which tree leads needs two.**

## A first review
This example takes three people: you as the team's lead, and two researchers, Ann and Bo. To play all three yourself, give each a browser profile of their own.

1. **Start the server.** A server holds one study, and opening it for review is final, so this trial keeps its data in a folder that you can delete afterwards.

       DATA=tmp/trial ADMIN_EMAIL=you@example.com ADMIN_PASSWORD=a-long-password stet run

   Open http://127.0.0.1:8080, and sign in with that address and password.

2. **Enter the table.** Press “Paste a table”, paste these lines, and press “Save the table”. A 1 is present, a 0 is absent, and a ? is unknown. Cells copied from a spreadsheet work too.

       Species,Vaned feathers,Short tail,Serrated teeth
       Dilong,0,0,1
       Caudipteryx,1,1,0
       Mei,?,0,0
       Confuciusornis,1,1,?

3. **Add the trees.** Go to Trees, and press “Add a tree” for each of these two. A tree is written as nested pairs, and names every species once.

   | Name | Nested pairs |
   |---|---|
   | Caudipteryx with birds | `((Dilong, Mei), (Caudipteryx, Confuciusornis))` |
   | Mei with birds | `((Dilong, Caudipteryx), (Mei, Confuciusornis))` |

   The first tree scores **3** and leads. The second scores **4**, because on it a short tail takes two changes to explain, and not one.

4. **Open the review.** Go back to Table, press “Open for review”, and then “Open it”. From now on a mark changes only by a reviewed correction, even for you.

5. **Invite Ann and Bo** at People. Until the server has mail settings, it prints each invitation's link in your terminal. They each open their link and choose a password.

6. **Ann proposes a correction.** She clicks Confuciusornis's mark for “Short tail”, and chooses unknown. The form shows that the scores would be **3 and 3**. A tie changes the lead, so it also says that this needs two reviewers. She cites the specimen `IVPP V11308`, and presses “Propose”.

7. **Two people review it.** Bo opens it from Corrections, and presses “Approve”. That makes 1 of 2 approvals, so nobody can accept it yet. You then approve it too.

8. **Bo accepts it,** by pressing “Accept into the table”. Anyone but its author could have done that. The mark is now unknown, the two trees are tied for the lead at 3, and History records the change.

## What else you can do
- “Load the sample” fills an empty draft with nine feathered dinosaurs and three trees, which score 20, 22 and 21.
- One correction can change many of a species' marks. Choose the species above the table, and then set its marks by hand or paste its row.
- The table can shade the marks that could change the lead.
- Once review is open, a lead can still add a species or a trait, and can propose adding, rewriting or removing a tree. A change to a tree always needs two reviewers.
- If you accept a correction by mistake, you can undo it within 24 hours, unless one of its marks has changed again or the undo would change which tree leads.

NOTES.md has the rules in full.

## Limits
- A study has up to 50 species, 100 traits and 10 trees.
- A lead is trusted to invite each person once. Reviewers are counted by their accounts, so a lead who invites two addresses of their own can accept anything alone.
- Disabling or demoting a lead ends their unused invitations, but anyone who has already joined by one stays, so check “Invited by” in People. An invitation from before senders were recorded has no known sender, and stays until it's deleted or sent again.
- People choose their own names, and the history shows each person under the name that they have today. A name can't read as a colleague's by its spaces or hidden characters, but a letter from another alphabet, such as a Cyrillic А, can imitate one.
- In a pasted table a blank cell is unknown, and a dash is refused. Its first row must name the traits. It's refused if every trait's heading would read as a mark (1, 0, ?, present, absent, unknown or a blank), so at least one trait needs some other name.
- Each person can propose, review or comment 1,000 times in any 24 hours. Closing a proposal and undoing a correction are never limited, and don't count. That only slows a flood, since nothing is deleted and the lists aren't paged. They carry every correction's marks, so 1,000 corrections of 100 marks with the longest names come to 28 MB before compression, and the table then takes about 3 s to open.

## Known faults
- The keyboard's cursor can hide behind a long trait's name, and Enter then changes a draft's mark unseen.
- Shift-clicking to select changes a draft's mark.
- Closing a proposal's dialog, or Cancel in the form for many marks, drops what was entered without asking.
- A draft that has trees can't be pasted again with `MEI` for `Mei`.
- A lead can be stopped once by a change to a tree that came before they opened its form.
- “Paste a row” needs a cell before the first heading, and doesn't say so.
- On a phone, People can cut off addresses and “Invited by”.

## What's proved
A proposal is either a correction or a change to a tree. `stet prove` proves all of these:
- **Scores are exact.** A tree's score is the fewest gains and losses that could explain the table, and a tree leads unless another's score is lower. The scores forecast for a proposal are exact too, and so is the choice of marks to shade. Adding a species or a trait to an open study changes no score.
- **Unknown is never scored as absent.** Making marks unknown never raises a score. A mark that nobody has entered is unknown, and pasting a row into a correction's form sets only the marks that the row knows.
- **Once review is open, which trees lead never changes without two approvals.** A change to a tree needs two as well, and any other correction needs one. An approval doesn't count if it's the author's, or if its account is disabled.
- **Accepting makes just the change that was proposed,** all at once, and a correction starts from the marks that it was proposed against. An open study otherwise changes only by an undo, or by gaining a species or a trait. It stays open, and keeps at least two trees.
- **People do only what they may.** Nobody proposes, reviews or comments in another's name, or reviews, accepts or declines their own proposal. Only its author withdraws one. Only a lead changes a draft, adds a species or a trait, proposes a change to a tree, or declines a proposal.
- **An open proposal is superseded in just the three cases** that NOTES.md lists. Telling which tree it's about, and which species that tree has, is only tested.
- **An undo puts back just its correction's marks.** Only whoever accepted the correction can undo it, with a reason, in less than 24 hours. They can't once one of its marks has changed again, or if that would change which trees lead.
- **The history is complete.** Opening review and each later change to the study add an entry, with what changed, who saved it, when, and the exact scores that it left. No entry, remark or closed proposal is ever rewritten.
- **No tree is given another's name,** and no species, trait or tree is given a new name with a hidden mark that reorders its letters.

The rules on what may be saved are proved for every way of changing the data, and are also checked on every save. The proofs don't rule out a crash. They trust Stet's store, that no two trees are given one id, and that sign-in has found the right person and role. They cover what this release saves, so an older study may have unreviewed changes to its trees, or names that it would now refuse.

## What's checked on every save, and isn't proved
- Every tree names each species once. The table lists each name once, and has marks for no other names. Some proofs rest on those two rules for the table, such as those about the lead, shading and adding a species or a trait.
- Only a lead sets someone else's name. An invitation's recorded sender is whoever saved it, and is an enabled lead for as long as it's unused.
- Nobody proposes, reviews or comments more than 1,000 times in 24 hours.

## What's only tested
- **The screens are only tested.** That covers everything that's shown, which mark a click picks, what's copied, and whether the page gives the proved code the right table and marks. The tests that need a real browser use Chromium alone.
- **The requests are only tested.** The proofs stop a bad change from being saved, but don't show that a fair proposal, acceptance or undo goes through and saves what was asked for. It's also only tested that an objection always counts, and that objecting and declining always come with a reason.
- **Reading text is only tested.** That covers pasted tables, rows and trees, and telling whether text can be seen, reorders its letters or reads the same as another name. It also covers keeping two species, traits or people from having the same name.
- **Accounts, invitations and who may see what are only tested,** and so are the limits on a study's size and opening older data.

`stet test --scripts` runs the tests, which need Node 22.15 or later and Chromium. src/first_review.tests plays the example above. src/model.tests and src/invitations.tests compare the server with plain models on generated runs, and other tests have races, stale screens, lost replies and crashes. The scripts in test/ run the built server on the largest study and on older releases' data.

## Reading the code
**share/ is used by both the server and the page.** Start at fitch.stet and scoring.stet. A correction is a `MarkChanges`, from mark_changes.stet, whether it changes one mark or many. new_names.stet checks every new name. Two things are worked out twice on purpose. sankoff.stet defines a score a second way, for the proofs, and forecast.stet is a quicker way to get what scoring.stet counts in full.

**src/ is the server.** Each file that has an `export` is a group of routes.
- state.stet has the saved tables. A proposal of either kind is saved as a `Correction`. An undo is an entry in the history, and leaves its `Correction` alone.
- rules/ has what every save has to pass, with a file and its tests for each subject. Start at rules/lead.stet.
- access.stet says who may do what. The tables are private to the state's module, and aren't `Private` rows, since every member may read every row.
- helpers/ has what the server's tests share, and share/examples.tests has the small study that most of them start from.

**site/src/ is the page.** It uses Stet's look, data_table and its grid, dialogs, tabs, toasts and icons. trait_grid.stet does the grid's copying itself, and keeps it from scrolling under a click. The page leaves out these parts:
- tree_view draws an outline to fold, and not a family tree. zoomable isn't needed, since each tree is drawn whole at a size that can be read.
- diff_view compares text, where a proposal's page draws two trees.
- A combobox isn't needed to pick from so few traits or species, so those use a plain select.
- data_table's grid pastes by position and not by heading, so the form for many marks is a plain data_table of radio buttons.
- data_table's pages would keep a reviewer from running down all of a correction's marks, so that table scrolls under its headings.

## Putting it online
Stet's pages are experimental, and `stet doc KNOWN.pages` lists their known bugs.

For a hosting service, run `stet release --verify --target x86_64-linux-gnu` and then `stet deploy docker`, which adds a Dockerfile and out/backup. Ship everything in out/, and give it these settings. `stet doc DEPLOY BACKUPS` has the rest.
- HOST=0.0.0.0 serves other machines, and PORT is 8080 by default. HOSTS lists the names that people call it by, separated by commas, such as notes.example.com or a router's nas.lan or nas.fritz.box. The server refuses any other, apart from an address or a local name such as localhost.
- STET_BEHIND_PROXY=https says that a proxy in front of it handles TLS. With no proxy, as on a local network, set it to `none`. Passwords and cookies then travel unencrypted.
- DATA is the folder that it saves in, which has to be on a disk that lasts. After the first start, set DATA_THERE=1, so that it won't start empty if that disk is missing. Back it up with `out/backup --from FOLDER --to NEW_FOLDER`, and never with cp. Do that before each upgrade: a release from before a correction could have many marks can't open the data once a later one has saved a proposal, one from before undoing can't once a correction has been undone, and one from before senders were recorded can't once someone has been invited.
- ADMIN_EMAIL and ADMIN_PASSWORD add a lead. Use an address that's yours, since its mail can reset the password. If no lead can sign in, a new address adds another. Leads can demote or disable each other.
- SMTP is the mail relay's HOST:PORT, and SMTP_LOGIN is user:password@HOST if it needs a login. MAIL_FROM is the sender's address, and SITE_URL is where a mail's links lead.

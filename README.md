# Fossil Trait Review

A research team shares one table of fossil traits and a few candidate family trees. The app draws the trees and scores them by Fitch's method. Researchers propose corrections, each of which cites one specimen for any number of a species' marks. They see what each would do to the scores, and review one another's. A correction that would change which tree leads needs two reviewers, and so does any change to the trees once review is open. Whoever accepts a correction by mistake can undo it within 24 hours, unless one of its marks has changed again or the undo would change which tree leads. NOTES.md has the rules.

    ADMIN_EMAIL=you@example.com ADMIN_PASSWORD=a-long-password stet run --watch

Open http://127.0.0.1:8081, and sign in with those details, as the team's lead. Paste a table or load the sample, add the trees, and open it for review. To correct many marks at once, choose a species above the table, and set them by hand or paste its row. Invite your colleagues at People: with no mail settings, each invitation's link is printed. A server holds one study, and opening it is final, so try the sample with a DATA folder that you can throw away. `stet test` runs the tests, which need Node 22.15 or later and Chromium.

## Limits
- A study has up to 50 species, 100 traits and 10 trees.
- A lead is trusted to invite each person once. Reviewers are counted by their accounts, so a lead who invites two addresses of their own can accept anything alone.
- Disabling or demoting a lead ends their unused invitations, but anyone who has already joined by one stays, so check “Invited by” in People. An invitation from before senders were recorded has no known sender, and stays until it's deleted or sent again.
- People choose their own names. A name can't read as a colleague's by its spaces or hidden characters, but a letter from another alphabet, such as a Cyrillic А, can imitate one.
- In a pasted table a blank cell is unknown, and a dash is refused. Its first row must name the traits. It's refused if every trait's heading would read as a mark (1, 0, ?, present, absent, unknown or a blank), so at least one trait needs some other name.
- Each person can propose, review or comment 1,000 times in any 24 hours. Closing a proposal and undoing a correction are never limited, and don't count. That only slows a flood, since nothing is deleted and the lists aren't paged. They carry every correction's marks, so 1,000 corrections of 100 marks with the longest names come to 28 MB before compression, and the table then takes about 3 s to open.

## Known faults
- The keyboard's cursor can hide behind a long trait's name, and Enter then changes a draft's mark unseen.
- Shift-clicking to select changes a draft's mark.
- Closing a proposal's dialog, or Cancel in the form for many marks, drops what was entered without asking.
- A draft that has trees can't be pasted again with `MEI` for `Mei`.
- A lead can be stopped once by a change to a tree that came before they opened its form.
- “Paste a row” needs a cell before the first heading, and doesn't say so.
- On a phone, People can cut off addresses and “Invited by”.

## What's proved
Scores:
- A tree's score is exactly the fewest gains and losses that could explain the table on that tree. A tree leads unless another's score is lower.
- An unknown mark is never scored as absent. It allows either state, so making marks unknown never raises a score. A mark that nobody has entered is unknown.
- A proposal's effect has the exact scores before and after it, with all its marks changed together. The page's forecasts are exact too, including what one mark alone would do, and which marks could change the lead.
- Adding a species or a trait to an open study changes no score.

Proposing, where a proposal is either a correction or a change to a tree:
- A proposal starts out open, in an open study. It would change one tree, or one or more of one species' marks in the table.
- A correction cites a specimen. A proposal about a tree gives a reason, and only a lead makes one.
- Pasting a row into a correction's form sets each trait that the row has a known mark for, and leaves the rest alone. It never makes a mark unknown. The form sends just the marks that were set.
- Nobody proposes, reviews or comments in another's name, or reviews their own proposal, or reviews without signing in.
- A remark that objects or declines has a reason. It's only tested that every objection and every declining comes with such a remark.

Accepting, where an approval counts unless it's the author's or its account is disabled at that moment:
- Once review is open, which trees lead never changes without two approvals. Any change to a tree needs two, and any other correction needs one. That counts accounts and not people (see Limits).
- An open correction passes the test for acceptance exactly when it has enough approvals and each of its marks is still what it was proposed against.
- An open proposal about a tree passes that test with two approvals, unless the tree to remove has gone, the tree to rewrite has changed, another tree has the name that it gives, that name is new and has a mark that reorders its letters, or it wouldn't leave two to ten trees.
- Accepting a correction changes all of its marks at once, and nothing else in the table or the trees. Accepting a change to a tree makes just that change.
- A proposal's author can't accept or decline it. Only its author can withdraw it, and only a lead can decline it.
- A proposal that closes records which approvals didn't count. That objections always count is only tested.
- An open proposal is superseded when a correction that shares a mark with it is accepted or undone, when another proposal about its tree is accepted, or when a species is added that its new tree lacks. Nothing else supersedes one. Telling which tree a proposal is about, and which species that tree has, is only tested.

Undoing:
- Only the person who accepted a correction can undo it. They give a reason, and do it less than 24 hours after accepting, by the server's clock.
- It can't be undone twice, or once one of its marks has changed again, even if that was changed back, or if undoing would change which trees lead. It's only tested that nothing else, such as an earlier change or the day's allowance, stops an undo.
- An undo puts all of its correction's marks back at once, and changes nothing else in the table or the trees.

The study and its history:
- Only a lead changes a draft, or adds a species or a trait.
- Once review is open, it stays open, keeps at least two trees (which may be alike), and loses no species or trait. Its marks change only by an accepted correction or its undo. Its trees change only by an accepted proposal, or by a new species joining them all.
- No change gives a tree the name of another, or gives a species, a trait or a tree a new name with a mark that reorders its letters. That two species or two traits never get names that read the same is only tested.
- Opening review and each later change to the study add an entry to the history, with all that changed, whose account saved it, when, and the exact scores that it left. An undo leaves the acceptance's entry in place. An accepted proposal keeps its true effect.
- What's proposed never changes, and nor does a closed proposal, a remark or an entry in the history. The names beside them can, since each person is shown under the name that they have today.

Every rule here about what may be saved is proved for every way of changing the data, and is also checked on every save. These gaps apply to all of the above:
- **The screens and the requests are only tested.** That covers whether a click picks the right mark, what's copied, whether the page gives the proved code the right table and marks, and whether a fair request goes through and saves what was asked for. It also covers what's shown: the counts of approvals, “Undo” and “Undone”, the links between proposals, an entry's specimen, author and approvers, and stopping an author when a mark changes as they write.
- **Reading text is only tested.** That covers turning a paste into marks, with a blank as unknown, telling whether two names are the same, telling which marks reorder letters, and telling whether a specimen or a reason has anything that can be seen.
- **The proofs don't rule out a crash.** They also trust Stet's store, that no two trees are given one id, and that sign-in has found the right person and role.
- **They cover what this release saves.** An older study may have trees that were changed without review, or names that read the same or reorder their letters.

## What's checked on every save, and isn't proved
- Every tree names each species once, the table lists each name once, and it has marks for no other names. A new release checks those as it starts, too. The proofs about adding a species or a trait, about the lead, and about the forecast, rest on the last two.
- Only a lead sets someone else's name.
- If an unused invitation has a known sender, they're a lead and aren't disabled. The sender that's recorded is whoever saved it, and doesn't change once it's been used. That sending one always records them, and that a deleted one's link is refused, are only tested.
- Nobody proposes, reviews or comments more than 1,000 times in 24 hours.

## What's only tested
Reading pasted tables, rows and trees, proposing again, everything that the page draws, accounts and who may see what, telling names apart, upgrading older proposals, and the other limits on a study's size.
- src/model.tests compares the server with a plain model, on generated reviews of one mark, several marks and trees, undos, disabled accounts and restarts. Those seldom change a mark and change it back before an undo, so src/undoing.tests does that by hand. Other tests have races, stale screens, lost replies and crashes.
- src/invitations.tests compares accounts and invitations with a plain model, and tries every link that was mailed.
- src/clicking.tests presses marks by mouse and finger at four sizes of window, and src/copying.tests copies blocks of tables up to the largest. Both run in Chromium alone.
- src/access.tests plays two worlds that differ only in a member's email address, and expects a researcher and a visitor to be sent the same in both. It doesn't compare timing.
- src/look_alikes.tests tries invisible and look-alike text wherever it can be entered, and src/long_names.tests measures the longest names in the table, the trees, a proposal and the form for many marks.
- src/long_correction.tests measures the table of a correction's marks, with 68 marks and ten trees.
- src/largest.tests opens the largest study on the page and corrects all 100 of a species' marks. test/largest.sh runs both through the built server, and then undoes that correction.
- test/older_data.sh starts the built server on data from the last release in which a correction had one mark, and test/older_names.sh on data whose names differ only in their apostrophe.

## Reading the code
- share/ is used by both sides. Start at fitch.stet, fitch_proofs.stet and scoring.stet. sankoff.stet defines a score a second way, for the proofs. mark_changes.stet is what a correction changes, and worksheet.stet is one that's still being written.
- src/ is the server. state.stet, rules.stet, history_rules.stet and undo_rules.stet have the data and its rules, and access.stet says who may do what. A proposal of either kind is saved as a `Correction`. An undo is an entry in the history that leaves its `Correction` alone, and undo_obstacles.stet says when it's too late for one. The tables are private to that module. They aren't `Private` rows, since every member may read every row.
- site/src/ is the page. It uses Stet's look, data_table and its grid, dialogs, tabs, toasts and icons. trait_grid.stet does the grid's copying itself, and keeps it from scrolling under a click. It doesn't use tree_view, which draws an outline to fold and not a family tree, or zoomable, since each tree is drawn whole at a size that can be read, or diff_view, which compares text where a proposal's page draws two trees. Traits and species are picked with a plain select and not a combobox, since there are few. The form for many marks is a data_table of radio buttons and not its grid, whose paste goes by position and not by heading. A correction's own table of marks scrolls under its headings and counts the rows below, in place of data_table's pages, so that a reviewer can run down all of them.

## Putting it online
Stet's pages are experimental, and `stet doc KNOWN.pages` lists their known bugs.

For a hosting service, run `stet release --verify --target x86_64-linux-gnu` and then `stet deploy docker`, which adds a Dockerfile and out/backup. Ship everything in out/, and give it these settings. `stet doc DEPLOY BACKUPS` has the rest.
- HOST=0.0.0.0 serves other machines, and PORT is 8080 by default. HOSTS lists the names that people call it by, separated by commas, such as notes.example.com or a router's nas.lan or nas.fritz.box. The server refuses any other, apart from an address or a local name such as localhost.
- STET_BEHIND_PROXY=https says that a proxy in front of it handles TLS. With no proxy, as on a local network, set it to `none`. Passwords and cookies then travel unencrypted.
- DATA is the folder that it saves in, which has to be on a disk that lasts. After the first start, set DATA_THERE=1, so that it won't start empty if that disk is missing. Back it up with `out/backup --from FOLDER --to NEW_FOLDER`, and never with cp. Do that before each upgrade: a release from before a correction could have many marks can't open the data once a later one has saved a proposal, one from before undoing can't once a correction has been undone, and one from before senders were recorded can't once someone has been invited.
- ADMIN_EMAIL and ADMIN_PASSWORD add a lead. Use an address that's yours, since its mail can reset the password. If no lead can sign in, a new address adds another. Leads can demote or disable each other.
- SMTP is the mail relay's HOST:PORT, and SMTP_LOGIN is user:password@HOST if it needs a login. MAIL_FROM is the sender's address, and SITE_URL is where a mail's links lead.

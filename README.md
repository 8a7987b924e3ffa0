# Fossil Trait Review

A research team shares one table of fossil traits and a few candidate family trees. The app draws the trees and scores them by Fitch's method. Researchers propose corrections, each of which cites one specimen for any number of a species' marks. They see what each would do to the scores, and review one another's. A correction that would change which tree leads needs two reviewers, and so does any change to the trees once review is open. Whoever accepts a correction by mistake can undo it within 24 hours, unless one of its marks has changed again or the undo would change which tree leads. NOTES.md has the rules.

    ADMIN_EMAIL=you@example.com ADMIN_PASSWORD=a-long-password stet run --watch

Open http://127.0.0.1:8081, and sign in with those details, as the team's lead. Paste a table or load the sample, add the trees, and open it for review. To correct many marks at once, choose a species above the table, and set them by hand or paste its row. Invite your colleagues at People: with no mail settings, each invitation's link is printed. A server holds one study, and opening it is final, so try the sample with a DATA folder that you can throw away. `stet test` runs the tests, which need Node 22.15 or later and Chromium.

## Limits
- A lead is trusted to invite each person once. Reviewers are counted by their accounts, so a lead who invites two addresses of their own can accept anything alone.
- People choose their own names. A name can't read as a colleague's by its spaces or hidden characters, but a letter from another alphabet, such as a Cyrillic А, can imitate one.
- A pasted table's first row must name the traits. It's refused if every trait's heading would read as a mark (1, 0, ?, present, absent, unknown or a blank), so at least one trait needs some other name.
- Each person can propose, review or comment 1,000 times in 24 hours. That only slows a flood, since nothing is deleted and the lists aren't paged. They carry every correction's marks, so 1,000 corrections of 100 marks with the longest names come to 28 MB before compression, and the table then takes about 3 s to open.

## What's proved
- A trait's count on a tree is exact. The gains and losses that Fitch's method finds explain the marks with just that many changes, and nothing explains them with fewer. A tree's score is the sum of those counts, and it leads unless another's is lower.
- Scoring never reads an unknown mark as absent. It allows either state, and a correction that only makes marks unknown never raises a score. A mark that nobody has entered is unknown.
- A correction's effect has the exact scores of the table as it is, and with just its marks changed, all together. The effect of a change to a tree has the exact scores before and after it too.
- The page's quick forecast for one mark gives the same effect as scoring the whole table again, and calls a mark decisive exactly when some correction to it alone would change the lead. That's if it's given the study's own standings and a cell of its table. The quick forecasts for many marks and for a tree have exact scores too, given the study's own standings. What one mark alone would do is the exact change in its trait's count. That the screens pass in the right standings and marks is only tested.
- A paste leaves a form's entry alone wherever it has an unknown or nothing, never makes an entry unknown, and sets each trait that it has a known mark for. What the form sends has just its entries. Reading a blank as unknown, and counting a paste's cells, are only tested.
- An open correction passes the test for acceptance exactly when each of its marks is still the one that its author saw and it has enough approvals for their effect together. With only one approval, no tree gains, loses or comes to share the lead.
- An accepted correction passes the test for an undo exactly when it's less than 24 hours old, its marks are as it left them, no later change that the test is given shares one, and putting them back leaves the same trees leading. The test is given every later change to the marks. That it's given no others, and that the page offers “Undo” by it, is only tested.
- In a study of two to ten trees, an open proposal about a tree passes that test exactly when it has two approvals, a tree to remove is still there or a tree to rewrite is unchanged, no rival has the name that it gives, and it leaves two to ten trees. Both tests leave out approvals from the author and from disabled accounts.

These are proved for every mutation, and also checked on every save:
- Once review is open, which trees lead never changes unless that save accepts a proposal with two approvals, from accounts other than its author's that aren't disabled at that moment. Any other correction needs one such approval, and any change to a tree needs two. That counts accounts and not people (see Limits).
- Once review is open, no tree is added, rewritten, renamed or removed except by an accepted proposal, or by a new species joining every tree. Accepting one makes just the change that it names, and leaves the table and the other trees as they were.
- No change gives a tree the name of another. Which names read the same is only tested.
- Accepting a correction changes every one of its marks in the same save, each from the mark that it was proposed against to what was proposed. It changes no other mark in the table, and no species, trait or tree. That its author was shown those marks, and is stopped once if one changes, is only tested.
- An undo puts every one of its correction's marks back in the same save, and changes no other mark, and no species, trait or tree. It never changes which trees lead.
- Only the person who accepted a correction undoes it, less than 24 hours later by the server's clock, and with some text as their reason. It isn't undone twice, or once the history has a later change to one of its marks. The history keeps both entries, and the saved correction stays as it closed. Showing it as “Undone” is only tested, and so is that an undo is outside the day's allowance.
- Accepting a proposal supersedes the other open ones that share a mark with it or are about its tree, undoing a correction supersedes those that share a mark with it, and adding a species supersedes those whose new tree lacks it. Nothing else supersedes one. Telling which tree a proposal is about, and which species that tree has, is only tested. So are naming them beforehand, and their link afterward.
- A proposal that closes saves just which approvals were from disabled accounts. That the screens count by that is only tested, and so is that objections always count.
- A new correction has some text as its specimen. A new proposal about a tree, and a remark that objects or declines, have some as their reason. Telling which characters can be seen is only tested, and so is that each objection and declining gets its remark.
- A proposal starts out open, in an open study, and would change one tree, or one or more marks of one species. Each of those marks is in the table and would change. Its author can't accept or decline it, only its author can withdraw it, and only a lead can decline it.
- Once review is open, it stays open, keeps at least two trees (which may be alike), loses no species or trait, and has no mark changed except by a correction or its undo. Adding a species or a trait then changes no score.
- Opening review and each later change to the study add an entry to the history. The entry names all that changed, who saved it and when, and has the exact scores that it left. An accepted proposal keeps its true effect. The specimen, author and approvers that are shown with an entry are read from its correction, which is only tested.
- Only a lead changes a draft, the species or the traits, or proposes a change to a tree.
- Nobody proposes, reviews or comments in another's name, or reviews their own proposal, or reviews without signing in.
- What's proposed never changes, and nor does a closed proposal, a remark or an entry in the history.

The proofs are about calls that return. They take Stet's store on trust, that no two trees are given one id, and that sign-in has found the right person and role. They cover this release's saves, so an older study may have trees that were changed without review, or two whose names read the same. A rule on saved data can't see a request or a reply, so it's only tested that a fair call works, saves what was asked for, and is shown rightly.

## What's checked on every save, and isn't proved
- Every tree names each species once, the table lists each name once, and it has marks for no other names. A new release checks those as it starts, too. The proofs about adding a species or a trait, about the lead, and about the forecast, rest on the last two.
- Only a lead sets someone else's name.
- Nobody proposes, reviews or comments more than 1,000 times in 24 hours.

## What's only tested
Reading pasted tables, rows and trees, proposing again, everything that the page draws, accounts and who may see what, telling names apart, upgrading older proposals, and the other limits on a study's size.
- src/model.tests compares the server with a plain model, on generated reviews of one mark, several marks and trees, undos, disabled accounts and restarts. Those seldom change a mark and change it back before an undo, so src/undoing.tests does that by hand. Other tests have races, stale screens, lost replies and crashes.
- src/access.tests plays two worlds that differ only in a member's email address, and expects a researcher and a visitor to be sent the same in both. It doesn't compare timing.
- src/look_alikes.tests tries invisible and look-alike text wherever it can be entered, and src/long_names.tests measures the longest names in the table, the trees, a proposal and the form for many marks.
- src/long_correction.tests measures the table of a correction's marks, with 68 marks and ten trees.
- src/largest.tests opens the largest study on the page and corrects all 100 of a species' marks. test/largest.sh runs both through the built server, and then undoes that correction.
- test/older_data.sh starts the built server on data from the last release in which a correction had one mark.

## Reading the code
- share/ is used by both sides. Start at fitch.stet, fitch_proofs.stet and scoring.stet. sankoff.stet defines a score a second way, for the proofs. mark_changes.stet is what a correction changes, and worksheet.stet is one that's still being written.
- src/ is the server. state.stet, rules.stet, history_rules.stet and undo_rules.stet have the data and its rules, and access.stet says who may do what. A proposal of either kind is saved as a `Correction`. An undo is an entry in the history that leaves its `Correction` alone, and acceptance.stet says when it's too late for one. The tables are private to that module. They aren't `Private` rows, since every member may read every row.
- site/src/ is the page. It uses Stet's look, data_table and its grid, dialogs, tabs, toasts and icons. It doesn't use tree_view, which draws an outline to fold and not a family tree, or zoomable, since each tree is drawn whole at a size that can be read, or diff_view, which compares text where a proposal's page draws two trees. Traits and species are picked with a plain select and not a combobox, since there are few. The form for many marks is a data_table of radio buttons and not its grid, whose paste goes by position and not by heading. A correction's own table of marks scrolls under its headings and counts the rows below, in place of data_table's pages, so that a reviewer can run down all of them.

## Putting it online
Stet's pages are experimental, and `stet doc KNOWN.pages` lists their known bugs.

For a hosting service, run `stet release --verify --target x86_64-linux-gnu` and then `stet deploy docker`, which adds a Dockerfile and out/backup. Ship everything in out/, and give it these settings. `stet doc DEPLOY BACKUPS` has the rest.
- HOST=0.0.0.0 serves other machines, and PORT is 8080 by default. HOSTS lists the names that people call it by, separated by commas, such as notes.example.com or a router's nas.lan or nas.fritz.box. The server refuses any other, apart from an address or a local name such as localhost.
- STET_BEHIND_PROXY=https says that a proxy in front of it handles TLS. With no proxy, as on a local network, set it to `none`. Passwords and cookies then travel unencrypted.
- DATA is the folder that it saves in, which has to be on a disk that lasts. After the first start, set DATA_THERE=1, so that it won't start empty if that disk is missing. Back it up with `out/backup --from FOLDER --to NEW_FOLDER`, and never with cp. Do that before each upgrade: a release from before a correction could have many marks can't open the data once a later one has saved a proposal, and one from before undoing can't once a correction has been undone.
- ADMIN_EMAIL and ADMIN_PASSWORD add a lead. Use an address that's yours, since its mail can reset the password. If no lead can sign in, a new address adds another. Leads can demote or disable each other.
- SMTP is the mail relay's HOST:PORT, and SMTP_LOGIN is user:password@HOST if it needs a login. MAIL_FROM is the sender's address, and SITE_URL is where a mail's links lead.

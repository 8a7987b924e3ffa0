# Fossil Trait Review

A research team shares one table of fossil traits and a few candidate family trees. The app draws the trees and scores them by Fitch's method. Researchers propose corrections that cite a specimen, see what each would do to the scores, and review one another's. A correction that would change which tree leads needs two reviewers. NOTES.md has the rules and the open questions.

    ADMIN_EMAIL=you@example.com ADMIN_PASSWORD=a-long-password stet run --watch

Open http://127.0.0.1:8081, and sign in with those details, as the team's lead. Paste a table or load the sample, add the trees, and open it for review. Invite your colleagues at People: with no mail settings, each invitation's link is printed. A server holds one study, and opening it is final, so try the sample with a DATA folder that you can throw away. `stet test` runs the tests, which need Node 22.15 or later and Chromium.

## What's proved
- A trait's count on a tree is exact. The gains and losses that Fitch's method finds explain the marks with just that many changes, and nothing explains them with fewer. A tree's score is the sum of those counts, and it leads unless another's is lower.
- An unknown mark is never read as absent. It allows either state, and making marks unknown never raises a count.
- An open correction passes the test for acceptance exactly when its mark is still the one that its author saw and it has enough approvals. With only one approval, no tree gains, loses or comes to share the lead.

These are proved for every mutation, and also checked on every save:
- No correction is accepted without an approval from someone other than its author, or two if it changes the lead of the study as it then stands. Accepting it changes only its own mark.
- Once review is open, it stays open, loses no species or trait, and has no mark changed in any other way. Each change to the study adds an entry to the history.
- Only a lead changes a draft, the species, the traits or the trees.
- Nobody proposes, reviews or comments in another's name, or reviews their own correction.
- A proposal, a closed correction, a remark and an entry in the history never change.

The proofs are about calls that return, and take Stet's store on trust. That every tree names each species once is checked on every save, and isn't proved.

## What's only tested
Reading pasted tables and trees, everything on the page (including the quick forecast behind its list and its shading), what the history's entries say, accounts and who may see what, who may accept, withdraw or decline, and superseding. The tests include races, stale screens, lost replies and crashes. test/largest.sh runs the largest study through the built server.

## Reading the code
- share/ is used by both sides. Start at fitch.stet, fitch_proofs.stet and scoring.stet.
- src/ is the server. state.stet and rules.stet have the data and its rules, and access.stet says who may do what. The tables are private to that module. They aren't `Private` rows, since every member may read every row.
- site/src/ is the page. It uses Stet's look, data_table and its grid, dialogs, tabs, toasts and icons. It doesn't use tree_view, which draws an outline to fold and not a family tree, or zoomable, since each tree is drawn whole at a size that can be read. Traits and species are picked with a plain select and not a combobox, since there are few.

## Putting it online
Stet's pages are experimental, and `stet doc KNOWN.pages` lists their known bugs.

For a hosting service, run `stet release --verify --target x86_64-linux-gnu` and then `stet deploy docker`, which adds a Dockerfile and out/backup. Ship everything in out/, and give it these settings. `stet doc DEPLOY BACKUPS` has the rest.
- HOST=0.0.0.0 serves other machines, and PORT is 8080 by default. HOSTS lists the names that people call it by, separated by commas, such as notes.example.com or a router's nas.lan or nas.fritz.box. The server refuses any other, apart from an address or a local name such as localhost.
- STET_BEHIND_PROXY=https says that a proxy in front of it handles TLS. With no proxy, as on a local network, set it to `none`. Passwords and cookies then travel unencrypted.
- DATA is the folder that it saves in, which has to be on a disk that lasts. After the first start, set DATA_THERE=1, so that it won't start empty if that disk is missing. Back it up with `out/backup --from FOLDER --to NEW_FOLDER`, and never with cp.
- ADMIN_EMAIL and ADMIN_PASSWORD add a lead. Use an address that's yours, since its mail can reset the password. If no lead can sign in, a new address adds another. Leads can demote or disable each other.
- SMTP is the mail relay's HOST:PORT, and SMTP_LOGIN is user:password@HOST if it needs a login. MAIL_FROM is the sender's address, and SITE_URL is where a mail's links lead.

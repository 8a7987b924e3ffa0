# Notes

A *proposal* is either a *correction*, which changes marks, or a change to a tree.

## Rules that always hold
Scores:
- A tree's score is exactly the fewest changes that could explain the table on that tree. An unknown
  mark is never treated as absent, but counts as whichever state needs fewer changes.
- The lead is the set of trees with the lowest score, so making or breaking a tie changes it.
- Adding a species or a trait changes no score.

Approvals:
- **Once review is open, which trees lead never changes without two approvals.** A correction that
  changes the lead needs two, and so does any change to a tree. Any other correction needs one.
- That's judged by all of a correction's marks together, on the table and the trees as they stand
  when it's accepted.
- An approval counts unless it's the author's, or its account is disabled at that moment, so enabling
  the account restores it. Each reviewer counts once, by their latest verdict, however the table has
  changed since. An objection always counts, so that a lead can't silence one. A closed proposal
  keeps the counts that it closed with.

Who may do what:
- A **visitor** sees only the sign-in screens.
- A **researcher** sees the table, the trees, every proposal and the history. They propose
  corrections, comment on open proposals, and withdraw their own. They review and accept other
  people's, and never their own. Nobody acts in someone else's name.
- A **lead** is a researcher who also enters the draft, adds species and traits, proposes changes to
  the trees, declines other people's proposals, and invites people. Only a lead sees email addresses.
- Nobody joins without a lead's invitation, because an author who could make accounts could be their
  own reviewers. An invitation belongs to whoever sent it last, and People says who that was, even
  once it's been used. An unused one ends for good when its known sender is disabled or demoted.

The study:
- The table lists each species and each trait once, and has marks for no others. Every tree names
  each species exactly once, in nested pairs.
- Once review is open it stays open, keeps two to ten trees, and loses no species or trait. Its marks
  change only by an accepted correction or its undo. Its trees change only by an accepted proposal,
  or by a new species joining them all.
- Every change to it since review opened is in the history, with who made it and the scores that it
  left. Neither the history nor a discussion is ever rewritten.

Names:
- No species, trait, tree or person is given a name that can't be seen, that reads the same as another
  of its kind, or that has a mark which reorders its letters.
- Names are compared without regard to case, the kind or number of spaces, or characters that aren't
  drawn. Those of species, traits and trees also ignore ', ‘, ’ and ʼ, and take an underscore for a
  space.
- An older study keeps the names that it has. A pasted name means the twin that it's spelled more
  like, and rewriting a twin tree means giving it a name of its own. An older proposal that would
  bring in a reordering name can't be accepted.

Proposals:
- A correction cites one specimen, and changes one or more of one species' marks. Unchanged marks
  aren't part of it. A change to a tree gives a reason instead. One that changes nothing is refused.
- A proposal is accepted whole or not at all. It makes exactly its own change, from what its author
  saw, and nobody ever sees a table with only some of its marks.
- What's proposed never changes, and nor does a closed proposal.
- An open proposal is superseded, whole and for good, in just three cases. A correction that shares a
  mark with it is accepted or undone, even if the two agree. Another proposal about its tree is
  accepted. Or a species is added that its new tree lacks.
- A pasted unknown or blank never changes a mark, or an entry in a correction's form. A known mark is
  made unknown only by hand, or by undoing the correction that made it known.

Undoing:
- Only the person who accepted a correction can undo it, less than 24 hours after they did, and with a
  reason. A change to a tree can't be undone.
- An undo puts back all of that correction's marks, unknown included, and no others. It's refused once
  any of them has changed again, even if that was changed back, so it happens once at most.
- An undo never changes which trees lead as the study stands then, even to restore an earlier lead.
- The history keeps the acceptance, and gains one entry with who undid it, why, and the marks going
  back. The correction doesn't reopen, and keeps its reviews and its effect when it was accepted.
- A refused undo says why, and changes nothing.

The table on the screen:
- A click or a tap acts on the mark whose cell is under it, and on no other. It scrolls nothing, even
  if that mark is partly out of view, and the scores that it changes don't move the table.
- Each click or tap acts once, however quickly it follows the last. So a double click moves a draft's
  mark two steps, and in an open study it leaves one form open.
- A copied mark is 1, 0 or ?, and never a blank, in the rows and columns as they're shown. Copying
  and selecting by the keyboard change no mark.

## Other rules
Writing a proposal:
- An author is stopped once if a mark that they would change, or the tree, changes while they write.
  They're told which marks, and keep their entries. That includes a mark that changed before they set
  it, or that changed to what they had set. Other changes don't stop them.
- The form for many marks can be filled by pasting a row of headings, for any traits in any order, and
  one row for its species. A pasted 1 or 0 replaces that trait's entry, even if it agrees with the
  table. A paste with another species, several species, an unlisted or repeated trait, or an
  unreadable mark is refused whole. Pasting proposes nothing. Its headings may all read as marks,
  unless that row starts with a species.
- That form's marks aren't kept after a reload or a link, so its author is asked before they leave.
- The author of a superseded, declined, withdrawn or undone correction can propose it again. The form
  gets its specimen, its reasoning and those of its marks that still differ from the table, and points
  out which of those have changed since. The result is a new correction, with no approvals.
- A specimen is cited without the spaces around it. It has to have a character that can be seen, and
  so does a comment, or the reason that objecting or declining needs.

Accepting:
- Whoever accepts is asked again if the leaders or the number of objections have changed meanwhile,
  but not if there's more to supersede. An objection doesn't block them, but they're warned first.
- A tree's name and the number of trees are checked on proposing, and again on accepting. A proposal
  that would be refused stays open, and its page says why in place of offering to accept it.

Species, traits and trees:
- A new species or trait starts with every mark unknown, and needs no review. A new species is paired
  in every tree with a relative that the lead picks. Neither can be renamed once review is open.
- Swapping the two branches of a pair counts as rewriting a tree, and changing a name's case as
  renaming it. Changing only hidden characters, or the kind or number of spaces, changes nothing.
  Branch lengths are ignored.
- A tree that's added goes last, and one that's rewritten keeps its place. A removal takes the tree as
  it is when it's accepted, with any species that have joined it since.

What's shown:
- The list and the history show a correction of one mark by its trait, and any other by its number of
  marks. The history folds a list of more than twelve.
- An open correction's page shows what each mark alone would do to each score, with those that move
  the trees by different amounts first. A move stands out only if it's one of those, and isn't 0. That
  table says how many more marks are below, and when more columns are to the side, and no heading
  breaks inside a word.
- An open correction's page names those that it would supersede. One that's superseded links to the
  correction whose acceptance or undo closed it.
- An undone correction is shown as “Undone” everywhere, and its discussion ends with who undid it and
  why. If whoever accepted one can no longer undo it, its page tells them why in place of offering
  “Undo”. That names up to three of the marks that have changed again, and counts the rest.
- Every acceptance of a correction in the history, however old, names its marks, its specimen, its
  author and the approvers who counted. An undo's entry has no approvers.
- A lead who's added by the server's settings is called “Team lead”, with a number if that's taken.

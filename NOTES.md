# Notes

## Rules that always hold
Who may see and do what:
- A **visitor** sees only the sign-in screens. Nobody joins without a lead's invitation, because an
  author who could make accounts could be their own reviewers.
- A **researcher** sees the table, the trees, every correction and the history. They propose
  corrections, withdraw their own, review and accept other people's proposals, and comment on open
  ones. They can undo a correction that they accepted.
- A **lead** is a researcher who also enters the draft's table and trees, proposes changes to the
  trees, declines proposals, and invites people. Only a lead sees email addresses.
- A lead is trusted to invite each person once, since reviewers are counted by their accounts.
- An invitation belongs to whoever sent it last. People says who that was, even once it's been used.
- Nobody joins by an invitation whose known sender has since been disabled or made a researcher. It
  ends then, as if deleted, and enabling or promoting the sender doesn't revive it. People who have
  joined stay, and so does an invitation from before senders were recorded.

Scores:
- A tree's score is exactly the fewest changes that could explain the table on that tree.
- An unknown trait is never treated as absent. It counts as whichever of present and absent needs
  fewer changes.
- The lead is the set of trees with the lowest score, so making or breaking a tie changes it.
- Every tree names each species in the table exactly once, in nested pairs.
- No change gives two trees the same name.
- No change gives a species, a trait or a tree a new name with a mark that reorders its letters.
- The table lists each species and each trait once, and has marks for no others.
- Adding a species or a trait changes no score.
- A study that's open has at least two trees.
- Once review is open, which trees lead never changes without two approvals from accounts other than
  the author's, neither disabled at that moment.

The table on the screen:
- A click or a tap acts on the mark whose cell is under it, and on no other. It scrolls nothing, even
  if that mark is partly out of view, and the scores that it changes don't move the table.
- Each click or tap acts once, however quickly it follows the last. So a double click moves a draft's
  mark two steps, and in an open study it leaves one form open.
- A copied mark is 1, 0 or ?, as the table says, in the rows and columns as they're shown. None is
  copied as a blank. Copying and selecting by the keyboard change no mark.

Corrections:
- Every correction cites one specimen, and changes one or more of one species' marks. Unchanged
  marks aren't part of it. A proposal is either a correction or a change to a tree.
- However many marks it has, a correction has one number, one discussion, one verdict from each
  reviewer and one entry in the history for its acceptance, and counts once toward the day's
  allowance.
- No correction is accepted until someone other than its author has approved it. One approval is
  enough if it leaves the lead alone.
- A correction that changes which tree leads isn't accepted until two people other than its author
  have approved it. That's judged by all its marks together, on the table and the trees as they
  stand when it's accepted. What any part would do alone doesn't matter.
- An approval counts only if its account isn't disabled at the moment of acceptance, so enabling the
  account restores it. An objection always counts, so that a lead can't silence one.
- A closed proposal keeps the counts that it closed with.
- A correction is accepted whole or not at all. Exactly its marks change, each from what its author
  saw, and nobody ever sees a table with only some of them.
- A pasted unknown or blank never changes a mark, or an entry in a correction's form. A known mark is
  made unknown only by hand, or by undoing the correction that made it known.
- Once review is open it stays open, no species or trait is removed, and no mark changes except by an
  accepted correction or its undo. Even a lead edits marks directly only in a draft.
- Nobody proposes, reviews or comments in someone else's name, or reviews their own correction.
- A correction's author can't accept or decline it. Only they can withdraw it, and only a lead can
  decline it.
- Accepting a correction supersedes, whole, every other open one that shares a mark with it, even if
  they agree.
- What a correction proposes never changes, and nor does a correction that's closed.
- Every change to the study since review opened is in the history, with who made it and the scores
  that it left. Neither the history nor a discussion is ever rewritten.

Undoing:
- Only the person who accepted a correction can undo it, less than 24 hours after they did, and with a
  reason. A change to a tree can't be undone.
- An undo puts all of that correction's marks back to what they were, unknown included, or none of
  them. It changes no other mark.
- A correction can't be undone once any of its marks has changed again, even if that mark was then
  changed back. So it's undone once at most.
- An undo never changes which trees lead, even to restore an earlier lead. That's judged on the table
  and the trees as they stand then.
- The history keeps the acceptance, and gains one entry with who undid it, why, the marks and the
  scores that it left.
- An undone correction doesn't reopen, and keeps its reviews and its effect when it was accepted.
- An undo supersedes, whole, every open correction that shares a mark with it. Those that the
  acceptance superseded stay closed.
- A refused undo says why, and changes nothing.

Trees:
- Once review is open, no tree is added, rewritten, renamed or removed except exactly as an accepted
  proposal says. A new species joining every tree is the one exception.
- Only a lead proposes a change to a tree, with a reason in place of a specimen. One that changes
  nothing is refused.
- It always needs two approvals from people other than its author, whatever it does to the scores.
  Otherwise it's numbered, listed, discussed, closed and limited by day as a correction is.
- Two to ten trees, each with its own name, is checked on proposing and again on accepting. A refusal
  on accepting says why, and leaves the proposal open.
- Accepting it supersedes the other open proposals to rewrite, rename or remove that tree. Adding a
  species needs no review, and supersedes the open proposals whose new tree lacks it.

## Other rules
- Accepting is a step of its own, which anyone but the author can take once there are enough
  approvals. They're asked again if the leaders or the number of objections have changed meanwhile.
- An author is stopped once if a mark that they would change, or the tree, changes while they write
  their proposal. They're told which marks, and keep their entries. That includes a mark that
  changed before they set it, or that changed to what they had set. Other changes don't stop them.
- A correction's form can be filled by pasting a row of headings, for any traits in any order, and
  one row for its species. A pasted 1 or 0 replaces that trait's entry, even if it agrees with the
  table. A paste with another species, several species, an unlisted or repeated trait, or an
  unreadable mark is refused whole. Pasting proposes nothing. Its headings have to be listed traits,
  so unlike a whole table's they may all read as marks, unless that row starts with a species.
- The form's marks aren't kept after a reload or a link, so its author is asked before they leave.
- The list and the history show a correction of one mark by its trait, and any other by its number of
  marks. The history folds a list of more than twelve.
- An open correction's page shows what each mark alone would do to each score, with those that move
  the trees by different amounts first. With only one mark, that's the effect of the whole.
- A correction's table of marks says how many more are below, and when more columns are to the side. A
  move stands out only if it isn't 0 and the trees move by different amounts. No heading breaks inside
  a word.
- An open correction's page names those that it would supersede, and they link to it afterward. A
  new one of those doesn't make whoever accepts look again.
- An undone correction is shown as “Undone” everywhere, and its discussion ends with who undid it and
  why. Those that the undo superseded link to it.
- If whoever accepted a correction can no longer undo it, its page tells them why in place of offering
  “Undo”. That names up to three of the marks that have changed again, and counts the rest.
- The author of a superseded, declined, withdrawn or undone correction can propose it again. The form
  gets its specimen, its reasoning and those of its marks that still differ from the table, and points
  out which of those have changed since. The result is a new correction, with no approvals.
- Every acceptance of a correction in the history, however old, names its marks, its specimen, its
  author and the approvers who counted. An undo's entry shows each mark going back, and no approvers.
- An objection doesn't block a proposal. Whoever accepts it is warned first.
- If a tree's proposal would break the limits on trees today, its page says why in place of offering
  to accept it.
- Swapping the two branches of a pair counts as rewriting a tree, and changing a name's case as
  renaming it. Changing only hidden characters, or the kind or number of spaces, changes nothing.
- A tree that's added goes last, and one that's rewritten keeps its place. A removal takes the tree as
  it is when it's accepted, with any species that have joined it since.
- An older study may have two trees whose names read the same. They stay, but rewriting either means
  giving it a name of its own.
- Two such species or traits stay too, and a pasted name means the one that it's spelled more like. An
  older name that reorders its letters can be kept, but a proposal that would bring one in can't be
  accepted.
- A reviewer can change their verdict while the correction is open, and only the latest counts.
- An approval still counts after the table changes.
- Objecting and declining each need a reason. A reason, a comment, a specimen or a name has to have
  a character that can be seen.
- A person can propose, review or comment 1,000 times in any 24 hours. Closing a proposal or undoing
  a correction is never limited, and doesn't count.
- A study has up to 50 species, 100 traits and 10 trees.
- A species or a trait that's added later starts with every mark unknown. A new species is paired in
  every tree with a relative that the lead picks. Neither can be renamed once review is open.
- In a pasted table a blank cell is unknown, and a dash is refused. Its first row must name the
  traits, so it's refused if every trait's heading would read as a mark, blanks included.
- Names are compared without regard to case, the kind or number of spaces, or characters that aren't
  drawn. Those of species, traits and trees also ignore ', ‘, ’ and ʼ, and take an underscore for a
  space. A tree's branch lengths are ignored.
- People choose their own names. Nobody can take, or be invited under, a name that a colleague has,
  or one with a mark that reorders its letters. A lead who's added by the server's settings is called
  “Team lead”, with a number if that's taken.
- The history shows each person under the name that they have today.

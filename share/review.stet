// The words that the page and the server both use about corrections.
import ./matrix { Cell, Mark }

pub type Specimen = Text
  where not it.is_blank() and it.char_count() <= 80, "Cite a specimen, in up to 80 characters."

pub type Note = Text where it.char_count() <= 2_000, "Keep this to 2,000 characters."

// What people call a proposal, by what it would change.
pub table Kind | noun: Str    | title: Str {
  marks        | "correction" | "Correction"
  trees        | "proposal"   | "Proposal"
}

pub data Change { cell: Cell, from: Mark, to: Mark }

// A proposal is superseded when another for one of its marks or for its tree is accepted or undone,
// or when a species is added that its new tree lacks. One that's shown as undone is still saved as
// accepted, since a closed correction never changes.
pub type Status = open | accepted | withdrawn | declined | superseded | undone

pub type Verdict = approve | object

// What someone did in a correction's discussion.
pub type Deed = commented | reviewed(Verdict) | closed(Status)

pub type Action = comment | review | accept | withdraw | decline

// What someone has weighed when they accept a correction. If it has changed, they're asked again.
pub data Stakes { leaders_before: List<Text>, leaders_after: List<Text>, objections: Int }

@import "stet/look";

/* The build works out the page's colors from this one. `stet doc PAGE-PARTS.look` has the other settings, and the classes. */
@palette { color: #a4471c; gray: warm }

:root { --font-heading: "Iowan Old Style", Charter, "Palatino Linotype", Georgia, serif }

.with-aside { display: grid; gap: 2rem; grid-template-columns: minmax(0, 1fr); align-items: start }
@media (min-width: 60rem) { .with-aside { grid-template-columns: minmax(0, 1fr) 24rem } }

.account { max-width: 50rem; align-items: start }
.me { color: inherit; text-decoration: none; --gap: 0.5rem }

.sign-in { width: 100%; max-width: 24rem; margin-inline: auto }
.signed-out { visibility: hidden }
.sign-in-again { width: 26rem; border: 0; background: none; box-shadow: none }
.sign-in-again[open] { display: grid; gap: 1rem }
.sign-in-again > .row { order: -1 }
.sign-in-again::backdrop { background: var(--background) }
.emblem { width: 2.5rem; height: 2.5rem; color: var(--primary-text) }
.stack > p, .row > p, form > p, .thread p { margin: 0 }
nav .badge { background: var(--primary); color: var(--primary-foreground) }
.outline form { max-width: none }
.empty .row { margin-top: 1rem }
.standings { margin-bottom: 1rem; overflow-wrap: anywhere }
.notice { display: flex; flex-wrap: wrap; align-items: center; justify-content: space-between; gap: 0.75rem }
dialog.roomy { width: 40rem }
dialog.two-sided { width: 54rem }
textarea.code { min-height: 6rem; max-height: 40vh; font-family: ui-monospace, monospace; font-size: 0.9em }

.trait-grid th:not(:first-child) { padding-inline: 0.25rem; text-align: center; font-style: italic }
.trait-grid th, .trait-grid th *, .trait-grid td:first-child { white-space: normal; overflow-wrap: anywhere }
.trait-grid tr > :first-child { padding-inline-start: 0.5rem }
.trait-grid td.mark-cell { position: relative; box-sizing: content-box; height: 2.25rem; padding: 0 }
.mark-cell button { position: absolute; inset: 0; display: grid; place-items: center; width: 100%; height: 100%; cursor: pointer; touch-action: manipulation }
.mark-cell .decisive { background: color-mix(in oklab, var(--warning-mark) 24%, transparent) }
.mark-cell .flag { position: absolute; top: calc(50% - 0.725rem); left: calc(50% + 0.7rem) }
.flag { display: inline-block; width: 0.5rem; height: 0.5rem; background: light-dark(#1f6fb5, #7db8f0); rotate: 45deg }
.grid-tools { --gap: 1rem }
.mark-cell button:hover { background: var(--selected) }

.tracing select { flex: none; width: 17rem }
.tree-cards { display: grid; gap: 1rem; grid-template-columns: repeat(auto-fill, minmax(min(100%, 21rem), 1fr)) }
.tree-cards .leading { outline: 2px solid var(--success-mark); outline-offset: -1px }
.tree-sides { display: grid; gap: 1rem; grid-template-columns: repeat(auto-fit, minmax(min(100%, 21rem), 1fr)); overflow-wrap: anywhere }
.tree-sides > .card { align-content: start }
.tree-change { color: var(--foreground); overflow-wrap: anywhere }
hgroup h1 { overflow-wrap: anywhere }
.reviews .status { white-space: normal; overflow-wrap: anywhere }
.no-undo { overflow-wrap: anywhere }
.score { font-family: var(--font-heading); font-size: 1.5rem }

.shift { min-width: 3.75rem; text-align: end; white-space: nowrap }
.thread { display: grid; gap: 1.5rem; margin: 0 0 0.5rem; padding: 0; list-style: none }
.thread > li { display: flex; gap: 0.75rem; margin: 0 }
.thread > li > div { display: grid; flex: 1; gap: 0.5rem; min-width: 0; padding-top: 0.3rem; overflow-wrap: anywhere }
.thread time { margin-left: 0.35rem; white-space: nowrap }
.note { max-width: 42rem; white-space: pre-wrap }
.specimen { display: flex; align-items: center; justify-self: start; gap: 0.5rem; padding: 0.4rem 0.75rem; border-radius: var(--radius); background: var(--selected) }

/* On a phone, a correction's effect comes before the buttons that review it. */
@media (max-width: 59.99rem) { .with-aside > aside { order: -1 } }

.species-picker { flex-wrap: nowrap; --gap: 0.5rem }
.species-picker select { width: 11rem }
.citation { max-width: none }
.entries td:first-child { overflow-wrap: anywhere }
.entries tr:has(.changed) { --row-background: var(--selected) }
.entries .changed { font-weight: 600 }
.mark-choice { width: max-content; --gap: 0.75rem }
.mark-choice label { white-space: nowrap }
@media (max-width: 40rem) { .mark-choice { width: auto; --gap: 0.25rem 0.5rem } .mark-choice label { gap: 0.25rem } }
.stopped ul, .again ul { max-height: 12rem; margin: 0; overflow-y: auto; overflow-wrap: anywhere }

/* Ten trees' names have to share the width, so they wrap between words. If that isn't enough, the table scrolls sideways. */
.marks-table th, .marks-table th * { white-space: normal; overflow-wrap: normal }
.marks-table th { vertical-align: bottom }
.marks-table tr > :nth-child(n + 3) { min-width: 3.5rem; padding-inline: 0.25rem }
.marks-table th:nth-child(n + 3) { font-size: 0.75rem }
.marks-table tr > :first-child { min-width: min(13rem, 35vw); overflow-wrap: anywhere }
.move { padding: 0.15rem 0.35rem; border-radius: var(--radius) }
.move:not(.muted) { font-weight: 700; background: var(--selected) }

/* This line keeps its height at the table's end, so that the page doesn't jump. */
p.more-marks { min-height: 1lh; margin-block: -0.75rem 1rem; font-weight: 600; color: var(--primary-text) }
.more-marks > span { display: flex; align-items: center; gap: 0.35rem }
@media print { p.more-marks { display: none } }

.rivals .list { max-height: 16rem; overflow-y: auto; overflow-wrap: anywhere }

.subject { display: grid; padding-block: 0.25rem }
.progress-badges { --gap: 0.35rem }

.history > li { padding-top: 1.25rem; border-top: 1px solid var(--border) }
.corrected { margin: 0 }
.grounds { color: var(--muted-foreground) }
.scores { --gap: 0.35rem }
.scores .badge { max-width: 100%; height: auto; white-space: normal }
.pairs { color: var(--muted-foreground); font-family: ui-monospace, monospace; font-size: 0.85em }

/* A click in a draft changes the count of unknowns and the scores. Nothing may wrap differently for that, or the table would move. */
hgroup.counts { min-width: min(100%, 18rem) }
.standings dd { white-space: nowrap }

/* On a phone, each score is beside its tree's name, which leaves the screen to the table. */
@media (max-width: 40rem) {
  .standings { display: grid; grid-template-columns: 1fr; gap: 0 }
  .standings > div { display: grid; grid-template-columns: 1fr 7.5rem; align-items: center; gap: 0 0.5rem; padding-block: 0.25rem }
  .standings dt { grid-row: span 2 }
  .standings dd { margin: 0; font-size: 1rem; text-align: end }
}

/* The traits' names stay in view as the table scrolls, so on a phone they have to leave room for the marks. */
@media (max-width: 40rem) { .trait-grid th:first-child { width: 9rem } }

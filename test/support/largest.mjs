// The study has 50 species, 100 traits and 10 trees, with the longest names and the deepest nesting.
// Its scores are checked against Sankoff's method, which shares no code with the server.
import assert from "node:assert/strict";
import { rmSync } from "node:fs";
import { accept, ann, approve, bo, call, cy, dee, folder, lead, withServer } from "./server.mjs";

const listOf = (count, make) => Array.from({ length: count }, (_, i) => make(i));
const species = listOf(50, i => `${i}`.padStart(40, "龙"));
const traits = listOf(100, i => `${i}`.padStart(80, "羽"));
const mark = (s, t) => "01?"[(s * s * 7 + t * t + s * t * 3) % 11 % 3];

// One correction changes all 100 of the second species' marks.
const corrected = (s, t) => s === 1 ? { 0: "1", 1: "?", "?": "0" }[mark(s, t)] : mark(s, t);
const markNames = { 0: "absent", 1: "present", "?": "unknown" };
const shifts = traits.map((name, t) => [name, { from: markNames[mark(1, t)], to: markNames[corrected(1, t)] }]);
const correction = { species: species[1], by_trait: Object.fromEntries(shifts) };
const reversal = { ...correction, by_trait: Object.fromEntries(shifts.map(([name, { from, to }]) => [name, { from: to, to: from }])) };

// Each tree is a ladder, in which one species branches off at a time.
const ladders = [1, 3, 7, 9, 11, 13, 17, 19, 21, 23].map(step => listOf(50, i => i * step % 50));
const newLadder = listOf(50, i => i * 27 % 50);
const written = (i, ladder) => ({ name: `${i}`.padStart(80, "树"), pairs: ladder.map(s => species[s]).reduce((a, b) => `(${a}, ${b})`) });

function sankoffScore(ladder, markOf) {
  const branch = ([absent, present]) => [Math.min(absent, present + 1), Math.min(absent + 1, present)];
  const pair = (a, b) => [0, 1].map(state => branch(a)[state] + branch(b)[state]);
  const tip = code => [code === "1" ? Infinity : 0, code === "0" ? Infinity : 0];
  const counts = traits.map((_, t) => Math.min(...ladder.map(s => tip(markOf(s, t))).reduce(pair)));
  return counts.reduce((a, b) => a + b);
}

async function expectMarks(markOf) {
  const { columns } = (await call("overview/get")).study.matrix;
  for (const [t, name] of traits.entries()) {
    assert.deepEqual(species.map(it => columns[name].marks[it]), species.map((_, s) => markNames[markOf(s, t)]));
  }
}

try {
  await withServer(lead, async () => {
    const rows = [["Species", ...traits], ...species.map((name, s) => [name, ...traits.map((_, t) => mark(s, t))])];
    await call("draft/paste_table", { seen: 0, text: rows.map(row => row.join("\t")).join("\n") });
    for (const [i, ladder] of ladders.entries()) {
      await call("trees/add", { written: written(i, ladder) });
    }
  });
  await withServer(lead, async () => {
    await call("draft/open_review", { seen: (await call("overview/get")).revision });
    const [opening] = await call("history/list");
    assert.deepEqual(opening.standings.map(standing => standing.score), ladders.map(it => sankoffScore(it, mark)));

    // These fill the lead's allowance for the day. Accepting one supersedes the rest.
    const { id } = (await call("overview/get")).study.candidates[0];
    const proposal = { id, seen: written(0, ladders[0]), written: written(0, newLadder), reason: "据".repeat(2000) };
    for (let i = 0; i < 1000; i++) await call("trees/propose_rewrite", proposal);
    assert.equal((await call("corrections/list")).length, 1000);
  });
  await withServer(ann, () => approve(1));
  await withServer(bo, async () => {
    await approve(1);
    await accept(1);
  });
  await withServer(lead, async () => {
    const [, rewriting] = await call("history/list");
    assert.deepEqual(rewriting.standings.map(standing => standing.score), ladders.with(0, newLadder).map(it => sankoffScore(it, mark)));
    assert.equal((await call("corrections/list")).filter(it => it.status === "superseded").length, 999);
  });

  // These fill Cy's allowance, since each counts once. Accepting one supersedes the rest.
  await withServer(cy, async () => {
    const proposal = { written: correction, specimen: "标".repeat(80), reasoning: "据".repeat(2000) };
    for (let i = 0; i < 1000; i++) await call("reviewing/propose_marks", proposal);
    assert.equal((await call("corrections/list")).length, 2000);
    assert.equal((await call("corrections/get", { number: 1001 })).would_supersede.length, 999);
  });
  await withServer(ann, () => approve(1001));
  await withServer(bo, async () => {
    await approve(1001);
    await accept(1001);
  });
  await withServer(lead, async () => {
    const [, , correcting, ...later] = await call("history/list");
    assert.deepEqual(later, []);
    assert.deepEqual(correcting.event, { changed_marks: [1001, correction] });
    assert.deepEqual(correcting.standings.map(standing => standing.score), ladders.with(0, newLadder).map(it => sankoffScore(it, corrected)));
    await expectMarks(corrected);
    assert.equal((await call("corrections/get", { number: 2000 })).superseded_by, 1001);
  });

  // Undoing it supersedes a day's worth of corrections that would have put its marks back.
  const reason = "误".repeat(2000);
  await withServer(dee, async () => {
    const proposal = { written: reversal, specimen: "标".repeat(80), reasoning: "据".repeat(2000) };
    for (let i = 0; i < 1000; i++) await call("reviewing/propose_marks", proposal);
  });
  await withServer(bo, () => call("undoing/undo", { number: 1001, reason }));
  await withServer(lead, async () => {
    const [, rewriting, , undoing, ...later] = await call("history/list");
    assert.deepEqual(later, []);
    assert.deepEqual(undoing.event, { undid_marks: [1001, reversal, reason] });
    assert.deepEqual(undoing.standings, rewriting.standings);
    await expectMarks(mark);
    assert.equal((await call("corrections/get", { number: 1001 })).summary.status, "undone");
    assert.equal((await call("corrections/get", { number: 3000 })).superseded_by, 1001);
  });
} finally {
  rmSync(folder, { recursive: true });
}

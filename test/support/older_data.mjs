// older_data/ was written by the last release in which a correction had one mark. It has the sample
// and three of Ann's corrections. Bo accepted the first, which superseded the second, and approved
// the third.
import assert from "node:assert/strict";
import { rmSync } from "node:fs";
import { accept, ann, bo, call, folder, unpack, withServer } from "./server.mjs";

const scoresOf = standings => standings.map(it => it.score);
const oneMark = (species, trait, from, to, specimen) => ({ marks: [{ species, by_trait: { [trait]: { from, to } } }, specimen] });
const claw = "Sickle claw on second toe";

async function expectClosedOnesKept() {
  const accepted = await call("corrections/get", { number: 1 });
  assert.equal(accepted.summary.status, "accepted");
  assert.deepEqual(accepted.summary.topic, oneMark("Anchiornis", claw, "unknown", "present", "LPM B00169"));
  assert.equal(accepted.reasoning, "See the slab.");
  assert.deepEqual([accepted.effect.before, accepted.effect.after].map(scoresOf), [[20, 22, 21], [20, 23, 22]]);

  const [, entry] = await call("history/list");
  assert.deepEqual(entry.event, { corrected: [1, { cell: { species: "Anchiornis", trait_name: claw }, from: "unknown", to: "present" }] });
  assert.deepEqual(entry.grounds, { specimen: "LPM B00169", author: "Ann", approvers: ["Bo"] });
  assert.deepEqual(scoresOf(entry.standings), [20, 23, 22]);
  assert.equal((await call("corrections/get", { number: 2 })).superseded_by, 1);
}

try {
  unpack("older_data");
  await withServer(bo, async () => {
    await expectClosedOnesKept();
    const { summary } = await call("corrections/get", { number: 3 });
    assert.deepEqual(summary.topic, oneMark("Mei", "Serrated teeth", "absent", "present", "IVPP V12733"));
    assert.equal(summary.approvals, 1);
    await accept(3);
  });
  await withServer(ann, async () => {
    await expectClosedOnesKept();
    assert.deepEqual((await call("history/list")).map(it => scoresOf(it.standings)), [[20, 22, 21], [20, 23, 22], [21, 23, 22]]);
    assert.equal((await call("corrections/get", { number: 2 })).may_propose_again, true);
  });
  await withServer(bo, async () => {
    // Whether the first is still less than a day old depends on this machine's clock.
    assert.notEqual((await call("corrections/get", { number: 1 })).undoing, "not_offered");
    await call("undoing/undo", { number: 3, reason: "Wrong tab" });
    await expectClosedOnesKept();
    assert.deepEqual(scoresOf((await call("history/list"))[3].standings), [20, 23, 22]);
  });
} finally {
  rmSync(folder, { recursive: true });
}

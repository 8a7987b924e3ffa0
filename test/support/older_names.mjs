// older_names/ was written by the last release that told apostrophes apart, and didn't record who
// sent an invitation. It has the sample, open, with the traits and the trees below added. The first
// lead has invited Eve, and proposed a tree whose name is turned round, which Ann and Bo approved.
import assert from "node:assert/strict";
import { rmSync } from "node:fs";
import { accept, ann, approve, bo, call, folder, lead, unpack, withServer } from "./server.mjs";

const traits = ["Meckel's groove", "Meckel’s groove", "\u202ekaeB"];
const trees = ["Xu's tree", "Xu’s tree", "\u202eeert s'uX"];
const pairs = "(Sinosauropteryx, (Beipiaosaurus, ((Caudipteryx, Epidexipteryx), (Microraptor, ((Mei, Anchiornis), (Jeholornis, Confuciusornis))))))";
const studyNow = async () => (await call("overview/get")).study;
const written = tree => tree.tip ?? `(${tree.pair.map(written).join(", ")})`;

try {
  unpack("older_names");
  await withServer(lead, async () => {
    const { matrix, candidates } = await studyNow();
    assert.deepEqual(matrix.traits.slice(12), traits);
    assert.deepEqual(candidates.slice(3).map(it => it.name), trees);

    const cell = { species: "Mei", trait_name: traits[1] };
    assert.equal(await call("reviewing/propose", { cell, seen: "unknown", to: "present", specimen: "IVPP V12733", reasoning: "" }), 2);
    const { id, name, tree } = candidates[5];
    const rewrite = { id, seen: { name, pairs: written(tree) }, written: { name, pairs }, reason: "It was miscopied." };
    assert.equal(await call("trees/propose_rewrite", rewrite), 3);
  });
  await withServer(ann, async () => {
    for (const number of [2, 3]) await approve(number);
    await assert.rejects(accept(1), /reorders its letters/);
    await accept(2);
    const { columns } = (await studyNow()).matrix;
    assert.deepEqual([columns[traits[0]], columns[traits[1]]], [undefined, { marks: { Mei: "present" } }]);
    assert.deepEqual((await call("history/list")).map(it => it.standings.map(tree => tree.score)), Array(2).fill([20, 22, 21, 21, 21, 21]));
  });
  await withServer(bo, async () => {
    await approve(3);
    await accept(3);
    await call("outline/add_species", { name: "Yi", sister: "Mei" });
    assert.deepEqual((await studyNow()).candidates.slice(3).map(it => it.name), trees);

    const person = async email => (await call("people/list")).find(it => it.email === email);
    await call("people/set_disabled", { id: (await person(lead.email)).id, is_disabled: true });
    const eve = await person("eve@example.com");
    assert.deepEqual([eve.is_invited, eve.invited_by ?? null], [true, null]);
  });
} finally {
  rmSync(folder, { recursive: true });
}

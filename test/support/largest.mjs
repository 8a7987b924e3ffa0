// The study has 50 species, 100 traits and 10 trees, with the longest names and the deepest nesting.
// Its scores are checked against Sankoff's method, which shares no code with the server.
import assert from "node:assert/strict";
import { spawn } from "node:child_process";
import { once } from "node:events";
import { mkdtempSync, rmSync } from "node:fs";
import { tmpdir } from "node:os";
import { join } from "node:path";
import { setTimeout as sleep } from "node:timers/promises";

const listOf = (count, make) => Array.from({ length: count }, (_, i) => make(i));
const species = listOf(50, i => `${i}`.padStart(40, "龙"));
const traits = listOf(100, i => `${i}`.padStart(80, "羽"));
const mark = (s, t) => "01?"[(s * s * 7 + t * t + s * t * 3) % 11 % 3];

// Each tree is a ladder, in which one species branches off at a time.
const ladders = [1, 3, 7, 9, 11, 13, 17, 19, 21, 23].map(step => listOf(50, i => i * step % 50));
const newLadder = listOf(50, i => i * 27 % 50);
const written = (i, ladder) => ({ name: `${i}`.padStart(80, "树"), pairs: ladder.map(s => species[s]).reduce((a, b) => `(${a}, ${b})`) });

function sankoffScore(ladder) {
  const branch = ([absent, present]) => [Math.min(absent, present + 1), Math.min(absent + 1, present)];
  const pair = (a, b) => [0, 1].map(state => branch(a)[state] + branch(b)[state]);
  const tip = code => [code === "1" ? Infinity : 0, code === "0" ? Infinity : 0];
  const counts = traits.map((_, t) => Math.min(...ladder.map(s => tip(mark(s, t))).reduce(pair)));
  return counts.reduce((a, b) => a + b);
}

const folder = mkdtempSync(join(tmpdir(), "largest-"));
const port = process.env.PORT ?? "8080";
const origin = `http://127.0.0.1:${port}`;
const [lead, ann, bo] = ["lead", "ann", "bo"].map(name => ({ email: `${name}@example.com`, password: "a-long-password" }));
let cookie = "";

async function call(name, body = {}) {
  const headers = { "content-type": "application/json", "idempotency-key": crypto.randomUUID(), origin, cookie };
  const reply = await fetch(`${origin}/_calls/${name}`, { method: "POST", headers, body: JSON.stringify(body) });
  const text = await reply.text();
  assert(reply.ok, `${name} got ${reply.status}: ${text}`);
  cookie = reply.headers.getSetCookie().map(line => line.split(";")[0]).join("; ") || cookie;
  return text && JSON.parse(text);
}

// Each start adds this person's account if it's new, and signs them in.
async function withServer(person, work) {
  const env = { PORT: port, DATA: join(folder, "data"), ADMIN_EMAIL: person.email, ADMIN_PASSWORD: person.password };
  const server = spawn(process.argv[2], { env, stdio: "inherit", timeout: 60_000 });
  const exited = once(server, "exit");
  try {
    for (let tries = 0; tries < 300; tries++) {
      if (await fetch(`${origin}/healthz`).then(reply => reply.ok, () => false)) break;
      await sleep(100);
    }
    await call("account/sign_in", person);
    await work();
  } finally {
    server.kill("SIGKILL");
    await exited;
  }
}

try {
  await withServer(lead, async () => {
    const rows = [["Species", ...traits], ...species.map((name, s) => [name, ...traits.map((_, t) => mark(s, t))])];
    await call("draft/paste_table", { seen: 0, text: rows.map(row => row.join("\t")).join("\n") });
    for (const [i, ladder] of ladders.entries()) {
      await call("trees/add", { written: written(i, ladder) });
    }
  });
  await withServer(lead, async () => {
    await call("draft/open_review", { seen: (await call("overview/get")).revision });
    const [opening] = await call("history/list");
    assert.deepEqual(opening.standings.map(standing => standing.score), ladders.map(sankoffScore));

    // These fill the lead's allowance for the day. Accepting one supersedes the rest.
    const { id } = (await call("overview/get")).study.candidates[0];
    const proposal = { id, seen: written(0, ladders[0]), written: written(0, newLadder), reason: "据".repeat(2000) };
    for (let i = 0; i < 1000; i++) await call("trees/propose_rewrite", proposal);
    assert.equal((await call("corrections/list")).length, 1000);
  });
  const approve = () => call("reviewing/give_verdict", { number: 1, verdict: "approve", note: "" });
  await withServer(ann, approve);
  await withServer(bo, async () => {
    await approve();
    await call("accepting/accept", { number: 1, seen: (await call("corrections/get", { number: 1 })).stakes });
  });
  await withServer(lead, async () => {
    const [, rewriting] = await call("history/list");
    assert.deepEqual(rewriting.standings.map(standing => standing.score), ladders.with(0, newLadder).map(sankoffScore));
    assert.equal((await call("corrections/list")).filter(it => it.status === "superseded").length, 999);
  });
} finally {
  rmSync(folder, { recursive: true });
}

// Runs the built server that the command line names, on a folder of its own, and calls it.
import assert from "node:assert/strict";
import { spawn } from "node:child_process";
import { once } from "node:events";
import { mkdirSync, mkdtempSync, readFileSync, writeFileSync } from "node:fs";
import { tmpdir } from "node:os";
import { join } from "node:path";
import { setTimeout as sleep } from "node:timers/promises";
import { gunzipSync } from "node:zlib";

export const folder = mkdtempSync(join(tmpdir(), "fossils-"));
const port = process.env.PORT ?? "8080";
const origin = `http://127.0.0.1:${port}`;
export const [lead, ann, bo, cy, dee] = ["lead", "ann", "bo", "cy", "dee"].map(name => ({ email: `${name}@example.com`, password: "a-long-password" }));
let cookie = "";

export async function call(name, body = {}) {
  const headers = { "content-type": "application/json", "idempotency-key": crypto.randomUUID(), origin, cookie };
  const reply = await fetch(`${origin}/_calls/${name}`, { method: "POST", headers, body: JSON.stringify(body) });
  const text = await reply.text();
  assert(reply.ok, `${name} got ${reply.status}: ${text}`);
  cookie = reply.headers.getSetCookie().map(line => line.split(";")[0]).join("; ") || cookie;
  return text && JSON.parse(text);
}

// Has the server start on the saved data in this folder of test/support.
export function unpack(saved) {
  mkdirSync(join(folder, "data"));
  for (const name of ["state.0", "state.1"]) {
    writeFileSync(join(folder, "data", name), gunzipSync(readFileSync(join(import.meta.dirname, saved, `${name}.gz`))));
  }
}

// Each start adds this person's account if it's new, and signs them in.
export async function withServer(person, work) {
  const env = { PORT: port, DATA: join(folder, "data"), ADMIN_EMAIL: person.email, ADMIN_PASSWORD: person.password };
  const server = spawn(process.argv[2], { env, stdio: "inherit", timeout: 60_000 });
  const exited = once(server, "exit");
  try {
    for (let tries = 0; tries < 300; tries++) {
      if (await fetch(`${origin}/healthz`).then(reply => reply.ok, () => false)) break;
      await sleep(100);
    }
    await call("account/sign_in", person);
    await work();
  } finally {
    server.kill("SIGKILL");
    await exited;
  }
}

export const approve = number => call("reviewing/give_verdict", { number, verdict: "approve", note: "" });
export const accept = async number => call("accepting/accept", { number, seen: (await call("corrections/get", { number })).stakes });

import assert from "node:assert/strict";
import { spawn } from "node:child_process";
import { randomUUID } from "node:crypto";
import { once } from "node:events";
import { mkdtempSync, rmSync } from "node:fs";
import { createServer } from "node:net";
import { tmpdir } from "node:os";
import { join } from "node:path";
import { setTimeout as sleep } from "node:timers/promises";

const candidateCount = 2000;
const crowdedCount = 4000;
// Each call takes a small part of this, unless its work grows faster than the book does.
const limitMs = 10_000;
const batchSize = 20;
const login = { email: "rita@example.com", password: "a-long-test-password" };

async function freePort() {
  const probe = createServer().listen(0, "127.0.0.1");
  await once(probe, "listening");
  const { port } = probe.address();
  await once(probe.close(), "close");
  return port;
}

const port = await freePort();
const origin = `http://127.0.0.1:${port}`;
let cookie = "";

async function call(name, body = {}) {
  const reply = await fetch(`${origin}/_calls/${name}`, {
    method: "POST",
    headers: { "content-type": "application/json", "idempotency-key": randomUUID(), origin, cookie },
    body: JSON.stringify(body),
  });
  const text = await reply.text();
  assert.equal(reply.status, 200, `${name}: ${text}`);
  cookie = reply.headers.getSetCookie().map((line) => line.split(";")[0]).join("; ") || cookie;
  return JSON.parse(text);
}

async function waitForServer() {
  for (let tries = 0; tries < 300; tries++) {
    if (await fetch(`${origin}/healthz`).then((reply) => reply.ok, () => false)) return;
    await sleep(100);
  }
  assert.fail("the server didn't start");
}

// Candidate n has passed n % 5 of the four assessments, and every tenth has declined contact.
async function addCandidate(n, assessmentIds) {
  const details = { name: `Person ${n}`, email: `person${n}@example.com` };
  const id = await call("candidates/add", { details });
  const held_on = await call("office/date");
  for (const assessment_id of assessmentIds.slice(0, n % 5)) {
    const result = { assessment_id, outcome: "passed", held_on };
    await call("results/record", { candidate_id: id, details: result });
  }
  if (n % 10 === 4) {
    const { answer } = await call("candidates/private_file", { id });
    await call("consent/note", { seen: answer, consent: "declined" });
  }
}

async function timed(name, body) {
  const start = performance.now();
  const result = await call(name, body);
  const ms = Math.round(performance.now() - start);
  console.log(`${name}: ${ms} ms`);
  assert.ok(ms < limitMs, `${name} took ${ms} ms`);
  return result;
}

async function checkLargeBook() {
  await waitForServer();
  await call("account/sign_in", login);
  const assessment_ids = [];
  for (const name of ["Screening", "Coding", "Design", "Values"]) {
    assessment_ids.push(await call("assessments/add", { details: { name } }));
  }
  for (let first = 0; first < candidateCount; first += batchSize) {
    const batch = Array.from({ length: batchSize }, (_, i) => first + i);
    await Promise.all(batch.map((n) => addCandidate(n, assessment_ids)));
  }
  const id = await call("openings/add", { details: { title: "Backend", assessment_ids } });

  // 200 people who haven't declined passed everything, and they fill exactly twenty pages.
  for (const [page, left] of [[20, 0], [21, 1]]) {
    const shortlist = await timed("suggestions/for_opening", { id, page });
    assert.deepEqual([shortlist.total, shortlist.head_starts], [1800, 1400]);
    assert.deepEqual(shortlist.suggestions.map((it) => it.progress.left), Array(10).fill(left));
  }
  assert.equal((await timed("candidates/list")).length, candidateCount);
}

// Anyone on the team can give one candidate this many results in a few seconds.
async function checkCrowdedCandidate() {
  const [opening] = await call("openings/list");
  const id = await call("candidates/add", { details: { name: "Crowded" } });
  const held_on = await call("office/date");
  for (let first = 0; first < crowdedCount; first += batchSize) {
    const batch = Array.from({ length: batchSize }, (_, i) => {
      const assessment_id = opening.details.assessment_ids[i % 4];
      return { assessment_id, outcome: "passed", held_on, notes: "n".repeat(4000) };
    });
    await Promise.all(batch.map((details) => call("results/record", { candidate_id: id, details })));
  }

  // These are all the calls that read a candidate's results, or walk through them.
  await timed("suggestions/for_opening", { id: opening.id, page: 1 });
  await timed("suggestions/previews");
  await call("pipeline/pick_up", { candidate_id: id, opening_id: opening.id });
  await timed("pipeline/of_opening", { id: opening.id });
  await timed("pipeline/of_candidate", { id });
  await timed("pipeline/under_way");
  await timed("candidates/list");
  await timed("age_limit/in_force");
  const [newest] = await timed("results/my_newest");
  await timed("results/delete", { seen: newest.shown });
  await timed("results/record", { candidate_id: id, details: newest.shown.details });
  const listed = await timed("results/of_candidate", { id });
  assert.equal(listed.length, crowdedCount);
  assert.equal(listed.filter((entry) => entry.weight !== "replaced").length, 4);
  await timed("candidates/erase", { seen: await call("candidates/private_file", { id }) });
}

const folder = mkdtempSync(join(tmpdir(), "large-book-"));
const server = spawn(process.argv[2], {
  env: { PORT: port, DATA: join(folder, "data"), ADMIN_EMAIL: login.email, ADMIN_PASSWORD: login.password },
  stdio: "ignore",
  timeout: 300_000,
});
const stopped = once(server, "exit");
try {
  await checkLargeBook();
  await checkCrowdedCandidate();
} finally {
  server.kill();
  await stopped;
  rmSync(folder, { recursive: true });
}

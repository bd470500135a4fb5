import assert from "node:assert/strict";
import { spawn } from "node:child_process";
import { randomUUID } from "node:crypto";
import { once } from "node:events";
import { mkdtempSync, rmSync } from "node:fs";
import { createServer } from "node:net";
import { tmpdir } from "node:os";
import { join } from "node:path";
import { setTimeout as sleep } from "node:timers/promises";

const candidateCount = 2000;
const teamSize = 40;
const resultsEach = 100;
// Each call takes a small part of this, unless its work grows faster than the book does.
const limitMs = 10_000;
const importLimitMs = 5_000;
const downloadLimitMs = 5_000;
const [maxFileBytes, maxFileRows] = [5_000_000, 20_000];
const batchSize = 20;
const login = { email: "rita@example.com", password: "a-long-test-password" };

async function freePort() {
  const probe = createServer().listen(0, "127.0.0.1");
  await once(probe, "listening");
  const { port } = probe.address();
  await once(probe.close(), "close");
  return port;
}

const port = await freePort();
const origin = `http://127.0.0.1:${port}`;
const recruiter = { cookie: "" };
let log = "";

async function call(name, body = {}, caller = recruiter) {
  const { cookie } = caller;
  const reply = await fetch(`${origin}/_calls/${name}`, {
    method: "POST",
    headers: { "content-type": "application/json", "idempotency-key": randomUUID(), origin, cookie },
    body: JSON.stringify(body),
  });
  const text = await reply.text();
  assert.equal(reply.status, 200, `${name}: ${text}`);
  caller.cookie = reply.headers.getSetCookie().map((line) => line.split(";")[0]).join("; ") || cookie;
  return JSON.parse(text);
}

async function eventually(what, find) {
  for (let tries = 0; tries < 1500; tries++) {
    const found = await find();
    if (found) return found;
    await sleep(20);
  }
  assert.fail(`gave up waiting for ${what}`);
}

// Candidate n has passed n % 5 of the four assessments, and every tenth has declined contact.
async function addCandidate(n, assessmentIds) {
  const details = { name: `Person ${n}`, email: `person${n}@example.com` };
  const id = await call("candidates/add", { details });
  const held_on = await call("office/date");
  for (const assessment_id of assessmentIds.slice(0, n % 5)) {
    const result = { assessment_id, outcome: "passed", held_on };
    await call("results/record", { candidate_id: id, details: result });
  }
  if (n % 10 === 4) {
    const { answer } = await call("candidates/private_file", { id });
    await call("consent/note", { seen: answer, consent: "declined" });
  }
}

async function withinLimit(name, mostMs, send) {
  const start = performance.now();
  const result = await send();
  const ms = Math.round(performance.now() - start);
  console.log(`${name}: ${ms} ms`);
  assert.ok(ms < mostMs, `${name} took ${ms} ms`);
  return result;
}

function timed(name, body, caller, mostMs = limitMs) {
  return withinLimit(name, mostMs, () => call(name, body, caller));
}

// Adds four assessments, the candidates, and an opening that needs all four.
async function fillLargeBook() {
  const assessment_ids = [];
  for (const name of ["Screening", "Coding", "Design", "Values"]) {
    assessment_ids.push(await call("assessments/add", { details: { name } }));
  }
  for (let first = 0; first < candidateCount; first += batchSize) {
    const batch = Array.from({ length: batchSize }, (_, i) => first + i);
    await Promise.all(batch.map((n) => addCandidate(n, assessment_ids)));
  }
  const id = await call("openings/add", { details: { title: "Backend", assessment_ids } });
  return call("openings/one", { id });
}

async function checkRanking({ id }) {
  // 200 people who haven't declined passed everything, and they fill exactly twenty pages.
  for (const [page, left] of [[20, 0], [21, 1]]) {
    const shortlist = await timed("suggestions/for_opening", { id, page });
    assert.deepEqual([shortlist.total, shortlist.head_starts], [1800, 1400]);
    assert.deepEqual(shortlist.suggestions.map((it) => it.progress.left), Array(10).fill(left));
  }
  assert.equal((await timed("candidates/list")).length, candidateCount);
}

// The server prints its mail, so the nth link in its log is the nth invitation's.
async function addInterviewer(n) {
  const account = { email: `interviewer${n}@example.com`, password: login.password };
  await call("people/invite", { name: `Interviewer ${n}`, email: account.email, role: "interviewer" });
  const code = await eventually("a link", () => [...log.matchAll(/\/reset#([\w-]+)\W/g)][n]?.[1]);
  const interviewer = { cookie: "" };
  await call("reset/set_password", { code, password: account.password }, interviewer);
  await call("account/sign_in", account, interviewer);
  return interviewer;
}

// Everyone on a large team gives one candidate all the results that they may, with the longest notes.
async function checkCrowdedCandidate(opening) {
  const countBefore = (await call("candidates/list")).length;
  const id = await call("candidates/add", { details: { name: "Crowded" } });
  const held_on = await call("office/date");
  const team = [];
  for (let n = 0; n < teamSize; n++) team.push(await addInterviewer(n));
  for (let first = 0; first < teamSize * resultsEach; first += batchSize) {
    const author = team[Math.floor(first / resultsEach)];
    const batch = Array.from({ length: batchSize }, (_, i) => {
      const assessment_id = opening.details.assessment_ids[i % 4];
      return { assessment_id, outcome: "passed", held_on, notes: "n".repeat(4000) };
    });
    await Promise.all(batch.map((details) => call("results/record", { candidate_id: id, details }, author)));
  }

  // Each of these reads a candidate's results, or walks through them. An import does too, and
  // checkLargestImports times that.
  await timed("suggestions/for_opening", { id: opening.id, page: 1 });
  await timed("suggestions/previews");
  await call("pipeline/pick_up", { candidate_id: id, opening_id: opening.id });
  await timed("pipeline/of_opening", { id: opening.id });
  await timed("pipeline/of_candidate", { id });
  await timed("pipeline/under_way");
  await timed("downloads/of_opening", { id: opening.id });
  await timed("candidates/list");
  await timed("age_limit/in_force");
  const [newest] = await timed("results/my_newest", {}, team[0]);
  await timed("results/delete", { seen: newest.shown }, team[0]);
  await timed("results/record", { candidate_id: id, details: newest.shown.details }, team[0]);
  const listed = await timed("results/of_candidate", { id });
  assert.equal(listed.length, teamSize * resultsEach);
  assert.equal(listed.filter((entry) => entry.weight !== "replaced").length, 4);
  await timed("candidates/erase", { seen: await call("candidates/private_file", { id }) });
  assert.equal((await call("candidates/list")).length, countBefore);
}

// Gives the reply's status and body.
async function sendFile(name, text, others = {}) {
  const body = new FormData();
  body.set("arguments", JSON.stringify({ file: 1, ...others }));
  body.set("file", new Blob([text]), "finalists.csv");
  const headers = { "idempotency-key": randomUUID(), origin, cookie: recruiter.cookie };
  return withinLimit(name, importLimitMs, async () => {
    const reply = await fetch(`${origin}/_calls/${name}`, { method: "POST", headers, body });
    return [reply.status, await reply.json()];
  });
}

async function importFile(text) {
  const [status, reading] = await sendFile("imports/preview", text);
  assert.ok(status === 200 && reading.ready, JSON.stringify(reading).slice(0, 500));
  return (await sendFile("imports/save", text, { seal: reading.ready[1] }))[1];
}

// It has the most rows, each with a different result, and notes that bring it to the most bytes.
function largestFile(group, peopleCount, assessmentNames) {
  const lines = Array.from({ length: maxFileRows }, (_, i) => {
    const [person, turn] = [i % peopleCount, Math.floor(i / peopleCount)];
    const assessment = assessmentNames[turn % 4];
    const day = `${String(1 + Math.floor(turn / 4)).padStart(2, "0")}/01/2026`;
    return `João ${person},${group}${person}@example.com,agreed,${assessment},passed,${day},`;
  });
  const header = "name,email,answer,assessment,outcome,date,result notes";
  const spare = maxFileBytes - Buffer.byteLength([header, ...lines].join("\n"));
  const notes = (i) => "n".repeat(Math.floor((spare + i) / maxFileRows));
  return [header, ...lines.map((line, i) => line + notes(i))].join("\n");
}

// Every new address is looked for among the remembered ones, so the book gets many of those first.
async function rememberAddresses(count) {
  let details = { name: "Moving", headline: "", email: "moving@example.com", phone: "", notes: "" };
  const id = await call("candidates/add", { details });
  await call("consent/note", { seen: (await call("candidates/private_file", { id })).answer, consent: "declined" });
  for (let n = 0; n < count; n++) {
    const change = { was: details, now: { ...details, email: `moving${n}@example.com` } };
    details = await call("candidates/update", { id, change });
  }
}

async function checkLargestImports({ assessment_names }) {
  const countBefore = (await call("candidates/list")).length;
  await rememberAddresses(1000);
  for (const [group, people] of [["few", 200], ["usual", 5000], ["many", maxFileRows]]) {
    const file = largestFile(group, people, assessment_names);
    assert.equal(Buffer.byteLength(file), maxFileBytes);
    assert.deepEqual(await importFile(file), { people, answers: people, results: maxFileRows });
    assert.deepEqual(await importFile(file), { people: 0, answers: 0, results: 0 });
  }
  assert.equal((await timed("candidates/list")).length, countBefore + 1 + 25_200);
  await timed("suggestions/previews");

  const [, tooLong] = await sendFile("imports/preview", "name,email" + "\nAna,a@example.com".repeat(maxFileRows + 1));
  assert.equal(tooLong.message, "A file can have at most 20,000 rows after its header.");
  const [status, tooLarge] = await sendFile("imports/preview", largestFile("usual", 5000, assessment_names) + "n");
  assert.deepEqual([status, tooLarge.message], [400, "That file is too large."]);

  // These take the most memory for their size.
  const header = "name,email,answer,assessment,outcome,date";
  const [, allWrong] = await sendFile("imports/preview", header + `\n,${Array(6).fill("é".repeat(19))}`.repeat(maxFileRows));
  assert.equal(allWrong.faulty[1], 7 * maxFileRows - 100);
  const [, tooWide] = await sendFile("imports/preview", `${header}\n`.padEnd(maxFileBytes, ","));
  assert.equal(tooWide.faulty[0].length, 1);
}

// Gives the cells of each row after the header. None of them here has a quote or a semicolon.
async function download(id) {
  const { text } = await timed("downloads/of_opening", { id }, recruiter, downloadLimitMs);
  return text.replaceAll('"', "").split("\r\n").slice(1, -1).map((line) => line.split(";"));
}

// Davi declined, and the other three are joined by 20,000 people who have one pass each.
async function checkLargeDownload() {
  const assessment_ids = [];
  for (const name of ["Screening", "Coding"]) {
    assessment_ids.push(await call("assessments/add", { details: { name } }));
  }
  const id = await call("openings/add", { details: { title: "Backend", assessment_ids } });
  const today = await call("office/date");
  const header = "name,email,answer,assessment,outcome,date";
  await call("candidates/add", { details: { name: "Bia Reis" } });
  await importFile(`${header}
    Maria Souza,maria@example.com,agreed,Screening,passed,${today}
    Maria Souza,maria@example.com,agreed,Coding,passed,${today}
    João Lima,joao@example.com,,Screening,passed,${today}
    João Lima,joao@example.com,,Coding,failed,${today}
    Davi Rocha,davi@example.com,declined,Coding,passed,${today}`);
  const names = Array.from({ length: 20_000 }, (_, n) => `Person ${n}`);
  const lines = names.map((name, n) => `${name},person${n}@example.com,,Screening,passed,${today}`);
  await importFile([header, ...lines].join("\n"));

  const rows = await download(id);
  assert.equal(rows.length, 20_003);
  assert.deepEqual(rows.map(([name]) => name), ["Maria Souza", ...names, "João Lima", "Bia Reis"]);

  // People who move into the opening during a download are still in it once.
  const { suggestions } = await call("suggestions/for_opening", { id, page: 2 });
  const moves = suggestions.map((it) => call("pipeline/pick_up", { candidate_id: it.progress.candidate.id, opening_id: id }));
  const [first, second] = await Promise.all([download(id), download(id), ...moves]);
  for (const raced of [first, second]) {
    assert.deepEqual(raced.map(([name]) => name).sort(), rows.map(([name]) => name).sort());
  }

  // No real opening needs this many assessments.
  while (assessment_ids.length < 50) {
    assessment_ids.push(await call("assessments/add", { details: { name: `Round ${assessment_ids.length}` } }));
  }
  const wide = await download(await call("openings/add", { details: { title: "Wide", assessment_ids } }));
  assert.deepEqual([wide.length, wide.at(-1).length], [20_003, 56]);
}

// One interviewer gives 170 of 200 candidates 100 results each, whose notes come to more than a
// request may hold.
async function checkLongNotes() {
  const assessment_id = await call("assessments/add", { details: { name: "Coding" } });
  const id = await call("openings/add", { details: { title: "Backend", assessment_ids: [assessment_id] } });
  const notes = "😀".repeat(4000);
  const details = { assessment_id, outcome: "passed", held_on: await call("office/date"), notes };
  const author = await addInterviewer(0);
  const ids = [];
  for (let n = 0; n < 200; n++) ids.push(await call("candidates/add", { details: { name: `Person ${n}` } }));
  for (const candidate_id of ids.slice(0, 170)) {
    for (let done = 0; done < resultsEach; done += batchSize) {
      const batch = Array.from({ length: batchSize }, () => call("results/record", { candidate_id, details }, author));
      await Promise.all(batch);
    }
  }

  const expected = [...Array(170).fill(0), ...Array(30).fill(1)];
  assert.equal((await timed("suggestions/previews"))[id].total, 200);
  const left = [];
  for (let page = 1; page <= 20; page++) {
    const { suggestions } = await call("suggestions/for_opening", { id, page });
    left.push(...suggestions.map((it) => it.progress.left));
  }
  assert.deepEqual(left, expected);
  assert.deepEqual((await download(id)).map((cells) => Number(cells[5])), expected);
  const listed = await timed("results/of_candidate", { id: ids[169] });
  assert.deepEqual(listed.map((it) => it.shown.details.notes), Array(resultsEach).fill(notes));
}

async function inNewBook(check) {
  log = "";
  const folder = mkdtempSync(join(tmpdir(), "large-book-"));
  const server = spawn(process.argv[2], {
    env: {
      PORT: port,
      DATA: join(folder, "data"),
      SMTP: "log",
      ADMIN_EMAIL: login.email,
      ADMIN_PASSWORD: login.password,
    },
    timeout: 300_000,
  });
  for (const output of [server.stdout, server.stderr]) output.on("data", (text) => (log += text));
  const stopped = once(server, "exit");
  try {
    await eventually("the server", () => fetch(`${origin}/healthz`).then((reply) => reply.ok, () => false));
    await call("account/sign_in", login);
    await check();
  } finally {
    server.kill();
    await stopped;
    rmSync(folder, { recursive: true });
  }
}

// These three share a book, which is slow to fill. The ranking comes first, since it counts everyone.
await inNewBook(async () => {
  const opening = await fillLargeBook();
  await checkRanking(opening);
  await checkCrowdedCandidate(opening);
  await checkLargestImports(opening);
});
await inNewBook(checkLargeDownload);
await inNewBook(checkLongNotes);

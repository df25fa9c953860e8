// Records 2,000 sources in 50 separate loops, and 500 experts who each rely on one of them. Two
// experts are then connected just if their sources are in the same loop.
import assert from "node:assert/strict";
import { spawn } from "node:child_process";
import { once } from "node:events";
import { mkdtempSync, rmSync } from "node:fs";
import { createServer } from "node:net";
import { tmpdir } from "node:os";
import { join } from "node:path";
import { setTimeout as sleep } from "node:timers/promises";

const loopCount = 50, loopSize = 40, expertCount = 500;
const admin = { email: "admin@example.com", password: "a-long-test-password" };
const port = await freePort();
const origin = `http://127.0.0.1:${port}`;
let cookie = "";

async function freePort() {
  const listener = createServer().listen(0, "127.0.0.1");
  await once(listener, "listening");
  const { port } = listener.address();
  await once(listener.close(), "close");
  return port;
}

async function waitForServer() {
  for (let tries = 0; tries < 300; tries++) {
    if (await fetch(`${origin}/healthz`).then(reply => reply.ok, () => false)) return;
    await sleep(100);
  }
  assert.fail("the server didn't start");
}

async function call(name, args) {
  const reply = await fetch(`${origin}/_calls/${name}`, {
    method: "POST",
    headers: { "content-type": "application/json", origin, cookie },
    body: JSON.stringify(args),
  });
  const body = await reply.text();
  assert.ok(reply.ok, `${name}: ${reply.status} ${body}`);
  cookie ||= reply.headers.getSetCookie().map(line => line.split(";")[0]).join("; ");
  return body && JSON.parse(body);
}

async function addLoop(number) {
  const source = (i, relies_on) => ({ name: `${number}.${i}`, kind: "study", note: "", relies_on });
  const ids = [];
  for (let i = 0; i < loopSize; i++) {
    ids.push(await call("sources/add", { source: source(i, { added: ids.slice(-1) }) }));
  }
  const change = { was: source(0, {}), now: source(0, { added: ids.slice(-1) }) };
  await call("sources/update", { id: ids[0], change });
  return ids;
}

// The longest address and number that can be recorded.
function longContact(number) {
  const domain = `${"d".repeat(63)}.${"d".repeat(63)}.${"d".repeat(61)}`;
  return { email: `${`${number}`.padStart(64, "e")}@${domain}`, phone: `${number}`.padStart(40, "5 ") };
}

function addExpert(number, sourceId) {
  const name = `Expert ${number}`, contact = { ...longContact(number), advice: "x".repeat(2000) };
  const subjects = { added: ["Bees"] }, relies_on = { added: [sourceId] };
  return call("experts/add", {
    expert: { name, position: "", subjects, relies_on, is_willing: true, contact },
  });
}

async function checkSuggestions() {
  const loops = [], experts = [];
  for (let i = 0; i < loopCount; i++) loops.push(await addLoop(i));
  for (let i = 0; i < expertCount; i++) {
    experts.push(await addExpert(i, loops[i % loopCount][i % loopSize]));
  }

  const details = { statement: "Bees dance.", consulted_id: experts[0], subject: "Bees", story: "" };
  const id = await call("claims/add", { details });
  console.time("suggestions");
  const found = await call("suggestions/for_claim", { id });
  console.timeEnd("suggestions");

  const inFirstLoop = experts.filter((_, i) => i > 0 && i % loopCount === 0);
  const inOtherLoops = experts.filter((_, i) => i % loopCount !== 0);
  assert.deepEqual(found.set_aside.map(entry => entry.expert.id), inFirstLoop);
  assert.deepEqual(found.independent.map(expert => expert.id), inOtherLoops);
  await checkMap(experts[0], inFirstLoop[0], loops[0]);
  await checkUnlisted(loops, experts);
  await checkDirectory(experts);
}

async function checkDirectory(experts) {
  const directory = await timed("experts/directory", {});
  assert.deepEqual(directory, experts.map((id, i) => ({ id, ...longContact(i) })));
}

async function timed(name, args) {
  console.time(name);
  const reply = await call(name, args);
  console.timeEnd(name);
  return reply;
}

// A full queue of people with the longest texts, who each rely on every loop but the first.
async function checkUnlisted(loops, experts) {
  const relies_on = loops.slice(1).flat();
  const texts = { name: "n".repeat(160), position: "p".repeat(160), note: "x".repeat(2000) };
  const unlisted = { ...texts, relies_on: { added: relies_on } };
  const details = { statement: "Bees hum.", unlisted, subject: "Bees", story: "" };
  for (let i = 0; i < 100; i++) await call("claims/add", { details });
  await assert.rejects(call("claims/add", { details }), /100 claims waiting/);

  const queue = await timed("reviews/waiting", {});
  assert.equal(await timed("introductions/waiting_count", {}), 100);
  assert.equal((await timed("claims/holding", { source_id: relies_on[0] })).length, 100);
  assert.equal((await timed("progress/mine", {})).length, 101);
  const { saved: { id }, consulted } = queue[0];
  await timed("reviews/trace", { id, revision: consulted.unlisted.revision, relies_on });

  const found = await timed("suggestions/for_claim", { id });
  const inFirstLoop = experts.filter((_, i) => i % loopCount === 0);
  assert.deepEqual(found.independent.map(expert => expert.id), inFirstLoop);
  assert.equal(found.set_aside.length, expertCount - inFirstLoop.length);
  const { map } = await timed("comparing/for_claim", { id, second_id: experts[0] });
  assert.equal(map.nodes.length, loopCount * loopSize + 2);
}

// Two experts in the same loop share all of it, and each has one link into it.
async function checkMap(first_id, second_id, loop) {
  console.time("comparison");
  const { map } = await call("comparing/compare", { first_id, second_id });
  console.timeEnd("comparison");

  const shared = map.nodes.filter(node => node.is_shared).map(node => node.id);
  assert.deepEqual(shared.toSorted(), loop.toSorted());
  assert.deepEqual([map.nodes.length, map.links.length], [loopSize + 2, loopSize + 2]);
}

const folder = mkdtempSync(join(tmpdir(), "second-source-"));
const server = spawn(process.argv[2], {
  env: { PORT: port, DATA: folder, ADMIN_EMAIL: admin.email, ADMIN_PASSWORD: admin.password },
  stdio: "ignore",
  timeout: 300_000,
});
const exited = once(server, "exit");
try {
  await waitForServer();
  await call("account/sign_in", admin);
  await checkSuggestions();
} finally {
  server.kill();
  await exited;
  rmSync(folder, { recursive: true });
}

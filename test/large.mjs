#!/usr/bin/env node
// Fills the built server with 10,000 entries, including the largest that's allowed, and checks that
// each screen's query still gives the right answer. It prints how long they take.
import assert from "node:assert/strict";
import { spawn } from "node:child_process";
import { randomUUID } from "node:crypto";
import { setTimeout as sleep } from "node:timers/promises";

const { PROGRAM, URL } = process.env;
const entryCount = 10_000;
const login = { email: "admin@example.com", password: "a-long-password" };
const env = { ...process.env, ADMIN_EMAIL: login.email, ADMIN_PASSWORD: login.password };
const server = spawn(PROGRAM, { env, stdio: "ignore", timeout: 300_000 });
let cookie = "";

async function call(name, args = {}) {
  const reply = await fetch(`${URL}/_calls/${name}`, {
    method: "POST",
    headers: { "content-type": "application/json", "idempotency-key": randomUUID(), origin: URL, cookie },
    body: JSON.stringify(args),
  });
  const text = await reply.text();
  assert.ok(reply.ok, `${name}: ${reply.status} ${text}`);
  cookie = reply.headers.getSetCookie().map((line) => line.split(";")[0]).join("; ") || cookie;
  return text ? JSON.parse(text) : null;
}

async function timed(name, args) {
  const start = performance.now();
  const result = await call(name, args);
  console.log(`${name}: ${Math.round(performance.now() - start)} ms`);
  return result;
}

async function waitForServer() {
  for (let tries = 0; tries < 300; tries++) {
    if (await fetch(`${URL}/healthz`).then((reply) => reply.ok, () => false)) return;
    await sleep(100);
  }
  assert.fail("the server didn't start");
}

function addEntry(number) {
  const date = `2025-03-${String(1 + (number % 28)).padStart(2, "0")}`;
  const body = number === 0 ? "🍁".repeat(5_000) : "Bring the letter on paper. ".repeat(25);
  const writing = { date, topic: "permits", title: `Entry ${number}`, body };
  return call("entries/add", { writing, is_shared: true });
}

try {
  await waitForServer();
  await call("account/sign_in", login);
  const profile = { origin: "Lagos", city: "Calgary", province: "alberta", household: "alone" };
  const dates = ["01", "02", "04", "05", "06", "07"].map((month) => `2025-${month}-01`);
  await call("diary/save", { change: { was: null, now: { profile, dates, stage: "living" } } });
  for (let first = 0; first < entryCount; first += 10) {
    await Promise.all(Array.from({ length: 10 }, (_, i) => addEntry(first + i)));
  }

  const everything = await timed("timeline/stage_page", { stage: "waiting", filter: {} });
  assert.deepEqual(everything.counts, [0, 0, entryCount, 0, 0, 0, 0]);
  const found = await timed("timeline/stage_page", { stage: "waiting", filter: { search: "🍁" } });
  assert.deepEqual(found.cards.map((card) => card.writing.title), ["Entry 0"]);
  assert.equal((await timed("review_list/overview", { query: {} })).shown, entryCount);
  assert.equal((await timed("today/reading")).present.length, 0);
} finally {
  server.kill();
}

// Runs the built server for a script, and calls it as the page would.
import assert from "node:assert/strict";
import { spawn } from "node:child_process";
import { randomUUID } from "node:crypto";
import { once } from "node:events";
import { setTimeout as sleep } from "node:timers/promises";

const { PROGRAM, URL } = process.env;
export const password = "a-long-password";
const env = { ...process.env, ADMIN_EMAIL: "admin@example.com", ADMIN_PASSWORD: password, SMTP: "log" };
let server;
let log = ""; // The server prints its mail here.

export class Client {
  cookie = "";

  async call(name, args = {}) {
    const reply = await fetch(`${URL}/_calls/${name}`, {
      method: "POST",
      headers: { "content-type": "application/json", "idempotency-key": randomUUID(), origin: URL, cookie: this.cookie },
      body: JSON.stringify(args),
    });
    const text = await reply.text();
    assert.ok(reply.ok, `${name}: ${reply.status} ${text}`);
    this.cookie = reply.headers.getSetCookie().map((line) => line.split(";")[0]).join("; ") || this.cookie;
    return text ? JSON.parse(text) : null;
  }

  async timed(name, args) {
    const began = performance.now();
    const result = await this.call(name, args);
    console.log(`${name}: ${Math.round(performance.now() - began)} ms`);
    return result;
  }
}

export async function waitFor(what, find) {
  for (let tries = 0; tries < 300; tries++) {
    const found = await find();
    if (found) return found;
    await sleep(100);
  }
  assert.fail(`${what} didn't come`);
}

export async function start(DATA = "data") {
  server = spawn(PROGRAM, { env: { ...env, DATA }, stdio: ["ignore", "ignore", "pipe"], timeout: 300_000 });
  server.stderr.on("data", (text) => (log += text));
  await waitFor("the server", () => fetch(`${URL}/healthz`).then((reply) => reply.ok, () => false));
}

export async function stop() {
  const exit = once(server, "exit");
  if (server.kill()) await exit;
}

// Someone who has joined and started a diary.
export async function mover(name, stage = "living") {
  const who = new Client();
  const account = { name, email: `${name}@example.com`, password };
  log = "";
  await who.call("account/join", account);
  const [code] = await waitFor("the code", () => log.match(/(?<=mail: +)\w{4}-\w{4}-\w{4}/));
  await who.call("account/join", { ...account, code });

  const profile = { origin: "Lagos", city: "Calgary", province: "alberta", household: "alone" };
  const dates = ["01", "02", "04", "05", "06", "07"].map((month) => `2025-${month}-01`);
  await who.call("diary/save", { change: { was: null, now: { profile, dates, stage } } });
  return who;
}

export async function signedIn(name) {
  const who = new Client();
  await who.call("account/sign_in", { email: `${name}@example.com`, password });
  return who;
}

#!/usr/bin/env node
// Checks, in Chromium, that what people type reads in its own direction.
import assert from "node:assert/strict";
import { closeBrowser, openBrowser, openTab } from "./support/browser.mjs";
import { mover, signedIn, start, stop } from "./support/server.mjs";

const timing = { days: 10, side: "after", milestone: "permit" };
const spelling = (letters) => letters.map((it) => it.letter).join("");

async function move(who, origin, city) {
  const was = await who.call("diary/mine");
  await who.call("diary/save", { change: { was, now: { ...was, profile: { ...was.profile, origin, city } } } });
}

// Some line has all of these words, and each such line has them from left to right.
async function expectOrder(tab, where, words) {
  const lines = (await tab.lines()).filter((line) => words.every((word) => spelling(line).includes(word)));
  assert.ok(lines.length > 0, `${where} doesn't show ${words}`);
  for (const line of lines) {
    const x = (word) => line[spelling(line).indexOf(word)].x;
    assert.deepEqual(words.toSorted((a, b) => x(a) - x(b)), words, `${where} has its words out of order`);
  }
}

async function checkMoveFromDubai() {
  const [ann, cy] = [await mover("ann"), await mover("cy", "waiting")];
  await move(ann, "دبي", "تورونتو");
  const arabic = "أولا احجز موعد VFS ثم أرسل جواز السفر";
  const deadline = { task: arabic, timing, province: null };
  const writing = { date: "2025-03-01", topic: "permits", title: arabic, body: `${arabic}\n\nBring two photos.`, deadline };
  const id = await ann.call("entries/add", { writing, is_shared: true });
  await cy.call("todos/add", { entry_id: id, seen: deadline });
  const [{ id: annId }] = (await cy.call("movers/roster")).others;

  const route = ["دبي", "→", "تورونتو"];
  const paragraphs = [arabic.split(" ").reverse(), ["Bring", "two", "photos", "."]];
  for (const [who, path, orders] of [
    [cy, "/timeline", [route, ...paragraphs]],
    [cy, "/movers", [[...route, "1", "entry"]]],
    [cy, `/movers/${annId}`, [route, ...paragraphs]],
    [cy, "/todo", [paragraphs[0]]],
    [ann, `/diary/${id}`, paragraphs],
    [await signedIn("admin"), `/review/${id}`, [route, ...paragraphs]],
  ]) {
    const tab = await openTab(who);
    await tab.visit(path);
    for (const words of orders) await expectOrder(tab, path, words);
  }
}

openBrowser();
try {
  await start();
  await checkMoveFromDubai();
} finally {
  await stop();
  await closeBrowser();
}

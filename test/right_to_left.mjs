#!/usr/bin/env node
// Checks, in Chromium, that what people type reads in its own direction.
import assert from "node:assert/strict";
import { closeBrowser, openBrowser, openTab } from "./support/browser.mjs";
import { mover, signedIn, start, stop } from "./support/server.mjs";

const timing = { days: 10, side: "after", milestone: "permit" };
const spelling = (letters) => letters.map((it) => it.letter).join("");

async function move(who, origin, city) {
  const was = await who.call("diary/mine");
  await who.call("diary/save", { change: { was, now: { ...was, profile: { ...was.profile, origin, city } } } });
}

// Some line has all of these words, and each such line has them from left to right.
async function expectOrder(tab, where, words) {
  const lines = (await tab.lines()).filter((line) => words.every((word) => spelling(line).includes(word)));
  assert.ok(lines.length > 0, `${where} doesn't show ${words}`);
  for (const line of lines) {
    const x = (word) => line[spelling(line).indexOf(word)].x;
    assert.deepEqual(words.toSorted((a, b) => x(a) - x(b)), words, `${where} has its words out of order`);
  }
}

async function checkMoveFromDubai() {
  const [ann, cy] = [await mover("ann"), await mover("cy", "waiting")];
  await move(ann, "دبي", "تورونتو");
  const arabic = "أولا احجز موعد VFS ثم أرسل جواز السفر";
  const deadline = { task: arabic, timing, province: null };
  const writing = { date: "2025-03-01", topic: "permits", title: arabic, body: `${arabic}\n\nBring two photos.`, deadline };
  const id = await ann.call("entries/add", { writing, is_shared: true });
  await cy.call("todos/add", { entry_id: id, seen: deadline });
  const [{ id: annId }] = (await cy.call("movers/roster")).others;

  const route = ["دبي", "→", "تورونتو"];
  const paragraphs = [arabic.split(" ").reverse(), ["Bring", "two", "photos", "."]];
  for (const [who, path, orders] of [
    [cy, "/timeline", [route, ...paragraphs]],
    [cy, "/movers", [[...route, "1", "entry"]]],
    [cy, `/movers/${annId}`, [route, ...paragraphs]],
    [cy, "/todo", [paragraphs[0]]],
    [ann, `/diary/${id}`, paragraphs],
    [await signedIn("admin"), `/review/${id}`, [route, ...paragraphs]],
  ]) {
    const tab = await openTab(who);
    await tab.visit(path);
    for (const words of orders) await expectOrder(tab, path, words);
  }
}

// ## Every field, on every screen

// Each is typed into every field. In one that's right to left, each word goes left of the last.
const samples = [
  { text: "1 אבג VFS דהו !", isRightToLeft: true },

  // These have invisible marks that aren't paired, as a cut paste may.
  { text: "Go אב on \u2069\u202Eup", isRightToLeft: false },
  { text: "אבג \u2067דהו", isRightToLeft: true },
];

// The sample reads its own way, at least `count` times. Taken as one piece, it's in its place among
// the app's own words, which all go from left to right.
async function expectReadable(tab, where, sample, count) {
  const words = sample.text.replace(/\p{Cf}/gu, "").split(" ");
  const typed = words.join("");
  let found = 0;
  for (const line of await tab.lines()) {
    const problem = `${where}, in "${spelling(line)}"`;
    let edge = -Infinity;
    for (let at = 0; at < line.length; ) {
      const isTyped = spelling(line.slice(at)).startsWith(typed);
      const xs = line.slice(at, at + (isTyped ? typed.length : 1)).map((it) => it.x);
      assert.ok(Math.min(...xs) >= edge, `${problem}: letter ${at} is out of place`);
      edge = Math.max(...xs);
      at += xs.length;
      if (!isTyped) continue;

      found++;
      const starts = words.map((word) => xs[typed.indexOf(word)]);
      const order = (a, b) => (sample.isRightToLeft ? b - a : a - b);
      assert.deepEqual(starts, starts.toSorted(order), `${problem}: the typed words are out of order`);
    }
  }
  assert.ok(found >= count, `${where} shows "${sample.text}" ${found} times, and not ${count}`);
}

// Ann has two entries, of which Cy has reported one and the admin has marked the other. Cy has added
// one of Bo's deadlines, is suggested Ann's, and has a to-do of his own.
async function fillEveryField(text, paragraphs) {
  const [ann, bo, cy, admin] = [await mover("ann"), await mover("bo"), await mover("cy", "waiting"), await signedIn("admin")];
  for (const who of [ann, bo, cy, admin]) {
    await who.call("account/rename", { change: { was: await who.call("account/my_name"), now: text } });
    if (who !== admin) await move(who, text, text);
  }

  const deadline = (days) => ({ task: text, timing: { ...timing, days }, province: null });
  const write = (who, days) => {
    const writing = { date: "2025-03-01", topic: "permits", title: text, body: paragraphs, deadline: deadline(days) };
    return who.call("entries/add", { writing, is_shared: true });
  };
  const [reported, marked, added] = [await write(ann, 1), await write(ann, 2), await write(bo, 3)];
  await cy.call("responses/report", { id: reported, note: paragraphs });
  await admin.call("review/mark_outdated", { seen: await admin.call("review/one", { id: marked }), reason: paragraphs });
  await cy.call("todos/add", { entry_id: added, seen: deadline(3) });
  await cy.call("todos/write", { plan: { task: text, timing } });
  return { ann, cy, admin, reported, marked, added };
}

async function checkEveryScreen(sample) {
  const { text } = sample;
  const paragraphs = `${text}\nIn English\n${text}`;
  const { ann, cy, admin, reported, marked, added } = await fillEveryField(text, paragraphs);
  const [{ id: moverId }] = (await cy.call("movers/roster")).others;
  const [reader, writer, staff] = [await openTab(cy), await openTab(ann), await openTab(admin)];
  const check = (tab, where, count) => expectReadable(tab, where, sample, count);

  // Each count includes the name in the header.
  for (const [tab, path, count] of [
    [reader, "/", 22],
    [reader, "/todo", 8],
    [reader, "/timeline", 15],
    [reader, "/movers", 7],
    [reader, `/movers/${moverId}`, 12],
    [reader, `/entries/${added}`, 8],
    [reader, "/dates", 3],
    [reader, "/account", 2],
    [writer, "/diary", 11],
    [writer, `/diary/${reported}`, 5],
    [staff, "/people", 5],
    [staff, "/review", 7],
    [staff, `/review/${reported}`, 11],
    [staff, `/review/${marked}`, 11],
  ]) {
    await tab.visit(path);
    await check(tab, path, count);
  }

  // Each step is a selector to click, or one with the text to type there.
  for (const [tab, path, steps, shown, count] of [
    [reader, "/timeline", [["[type=search]", text]], "main", 16],
    [reader, `/entries/${added}`, ["[aria-label^=Report]", ["dialog textarea", paragraphs]], "dialog", 11],
    [reader, "/todo", ["[aria-label^=Edit]"], "dialog", 9],
    [reader, "/todo", ["[aria-label^=Remove]"], "dialog", 9],
    [writer, "/diary", ["[aria-label^=Delete]"], "dialog", 12],
    [staff, "/review", [["[type=search]", text]], "main", 8],
    [staff, "/people", [["[name=name]", text]], "main", 6],
  ]) {
    await tab.visit(path);
    for (const step of steps) await (Array.isArray(step) ? tab.type(...step) : tab.click(step));
    await tab.find(shown);
    await check(tab, `${path} after ${steps}`, count);
  }

  await reader.visit(`/movers/${moverId}`);
  await reader.hover("figure circle");
  await reader.find("[role=tooltip]");
  await check(reader, "a tip", 13);

  // Stet quotes typing if another device has changed its field, or if its form has gone.
  await writer.visit(`/diary/${reported}`);
  await writer.type("textarea", `${paragraphs}\nMine`);
  const { writing } = await ann.call("entries/one", { id: reported });
  const change = { was: { writing }, now: { writing: { ...writing, body: `${paragraphs}\nTheirs` } } };
  await ann.call("entries/update", { id: reported, is_shared: true, change });
  await writer.click("form .primary");
  await writer.find("form [role=alert] button");
  await check(writer, "a question about a change", 7);

  await staff.visit(`/review/${reported}`);
  await staff.type("textarea", paragraphs);
  await check(staff, "a reason", 13);
  await ann.call("entries/delete", { seen: await ann.call("entries/one", { id: reported }) });
  await staff.find("[role=alert] button");
  await check(staff, "a notice of lost typing", 3);
  await writer.visit(`/diary/${reported}`);
  await writer.find(".draft dd");
  await check(writer, "a draft whose entry has gone", 3);
}

openBrowser();
try {
  await start("dubai");
  await checkMoveFromDubai();
  for (const [i, sample] of samples.entries()) {
    await stop();
    await start(`sample-${i}`);
    await checkEveryScreen(sample);
  }
} finally {
  await stop();
  await closeBrowser();
}

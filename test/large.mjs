#!/usr/bin/env node
// Fills the built server with 10,000 of the largest entries that are allowed, and checks that each
// screen's query still gives the right answer, also after a restart. It prints how long they take.
import assert from "node:assert/strict";
import { Client, mover, signedIn, start, stop } from "./support/server.mjs";

const writerCount = 5;
const entriesEach = 2_000;
const entryCount = writerCount * entriesEach;
const taskCount = entryCount / 2; // Each is written twice.
const longestTask = (number) => String(number).padStart(4, "0") + "🍁".repeat(116);
const timing = { days: 10, side: "after", milestone: "settled" };

function addEntry(writer, number) {
  const date = `2025-03-${String(1 + (number % 28)).padStart(2, "0")}`;
  const body = "🍁".repeat(4_999) + (number === 0 ? "🦫" : "🍁");
  const deadline = { task: longestTask(number % taskCount), timing, province: null };
  const writing = { date, topic: "permits", title: `Entry ${number}`, body, deadline };
  return writer.call("entries/add", { writing, is_shared: true });
}

// The planner is late in settling, so that counts as tomorrow, and each task is suggested once.
async function fillList(planner) {
  const onToday = await planner.timed("suggestions/first", { count: 5 });
  assert.deepEqual([onToday.first.length, onToday.more], [5, 4_995]);
  const { first, more } = await planner.timed("suggestions/first", { count: entryCount });
  assert.deepEqual([first.length, more], [taskCount, 0]);
  assert.equal(new Set(first.map((it) => it.deadline.task)).size, taskCount);
  for (const { entry_id, deadline } of first.slice(0, 199)) await planner.call("todos/add", { entry_id, seen: deadline });
  const id = await planner.timed("todos/write", { plan: { task: longestTask(taskCount), timing } });
  await planner.timed("todos/set_done", { id, is_done: true });
  // The rest are ticked from a screen that shows another task, so they aren't done.
  for (const todo of (await planner.call("todo_list/mine")).slice(0, 199)) {
    await planner.call("todos/set_done", { id: todo.id, is_done: true, seen_task: longestTask(taskCount) });
  }
  await planner.timed("suggestions/dismiss", { entry_id: first[199].entry_id });
}

async function checkList(planner) {
  const todos = await planner.timed("todo_list/mine");
  assert.deepEqual(todos.map((todo) => todo.group), [...Array(199).fill("due_soon"), "done"]);
  assert.equal((await planner.timed("todo_list/added_entries")).length, 199);
  const { first, more } = await planner.timed("suggestions/first", { count: 5 });
  assert.equal(more, taskCount - 205);
  assert.equal((await planner.timed("single_entry/open", { id: first[0].entry_id })).card.id, first[0].entry_id);
}

async function checkEveryScreen(reader, writer, admin) {
  assert.equal((await reader.timed("today/reading")).present.length, 0);

  const everything = await reader.timed("timeline/stage_page", { stage: "waiting", filter: {} });
  assert.deepEqual(everything.counts, [0, 0, entryCount, 0, 0, 0, 0]);
  const found = await reader.timed("timeline/stage_page", { stage: "waiting", filter: { search: "🦫" } });
  assert.deepEqual(found.cards.map((card) => card.writing.title), ["Entry 0"]);

  const { others } = await reader.timed("movers/roster");
  assert.deepEqual(others.map((other) => other.entries), Array(writerCount).fill(entriesEach));
  assert.equal((await reader.timed("movers/story", { id: others[0].id })).cards.length, entriesEach);
  assert.equal((await writer.timed("entries/mine")).length, entriesEach);

  assert.equal((await admin.timed("review_list/overview", { query: {} })).shown, entryCount);
  const { page } = await admin.timed("review_list/overview", { query: { search: "🦫" } });
  assert.deepEqual(page.rows.map((row) => row.title), ["Entry 0"]);
}

// Only the start of a search, a filter or an order is read, so the rest mustn't add to the time.
async function checkLongText(who, name, argsFor, pieceFor) {
  const times = [];
  for (const bytes of [2_000, 1_900_000]) {
    const text = Array.from({ length: bytes / Buffer.byteLength(pieceFor(0)) }, (_, i) => pieceFor(i)).join("");
    const began = performance.now();
    await who.call(name, argsFor(text));
    times.push(Math.round(performance.now() - began));
  }
  assert.ok(times[1] < 3 * times[0] + 2_000, `${name} took ${times.join(" and then ")} ms for "${pieceFor(0)}"`);
}

async function checkLongTexts(reader, admin) {
  for (const piece of [" ", "\u200b", "\u0301", "entry "]) {
    await checkLongText(reader, "timeline/stage_page", (search) => ({ filter: { search } }), () => piece);
    await checkLongText(admin, "review_list/overview", (search) => ({ query: { search } }), () => piece);
  }
  for (const field of ["filter", "sort"]) {
    await checkLongText(admin, "review_list/overview", (text) => ({ query: { [field]: text } }), (i) => `stage:${1e6 + i},`);
  }
}

try {
  await start();
  const admin = await signedIn("admin");
  const reader = await mover("reader");
  const planner = await mover("planner", "settling");
  const writers = [];
  for (let i = 0; i < writerCount; i++) writers.push(await mover(`writer${i}`));
  for (let first = 0; first < entryCount; first += 10) {
    await Promise.all(Array.from({ length: 10 }, (_, i) => addEntry(writers[i % writerCount], first + i)));
  }

  await checkEveryScreen(reader, writers[0], admin);
  await fillList(planner);
  await checkList(planner);
  await checkLongTexts(reader, admin);
  await writers[0].timed("account/rename", { change: { was: "writer0", now: "🍁".repeat(100) } });
  await admin.timed("people/set_joining", { joining: "invitation_only" });

  await stop();
  await start();
  assert.equal(await new Client().timed("account/joining"), "invitation_only");
  await checkEveryScreen(reader, writers[0], admin);
  await checkList(planner);
} finally {
  await stop();
}

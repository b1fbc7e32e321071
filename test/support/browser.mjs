// Drives Chromium, to see where each letter is drawn. A scene can only measure whole elements.
import { spawn, spawnSync } from "node:child_process";
import { once } from "node:events";
import { writeFileSync } from "node:fs";
import { resolve } from "node:path";
import { waitFor } from "./server.mjs";

const { SKIP_FILE, STET_NO_BROWSER_SANDBOX, URL } = process.env;
const waiting = new Map();
let chromium;
let lastId = 0;

// The script is skipped if there's no Chromium.
export function openBrowser() {
  const program = ["chromium", "chromium-browser", "google-chrome"].find((name) => spawnSync(name, ["--version"]).status === 0);
  if (!program) {
    writeFileSync(SKIP_FILE, "Chromium isn't installed.");
    process.exit(0);
  }

  const flags = ["--headless", "--remote-debugging-pipe", "--window-size=1280,1000", `--user-data-dir=${resolve("profile")}`];
  if (STET_NO_BROWSER_SANDBOX) flags.push("--no-sandbox");
  chromium = spawn(program, flags, { stdio: ["ignore", "ignore", "ignore", "pipe", "pipe"], timeout: 300_000 });
  let unread = "";
  chromium.stdio[4].setEncoding("utf8").on("data", (text) => {
    const messages = (unread + text).split("\0");
    unread = messages.pop();
    for (const message of messages.map((json) => JSON.parse(json))) waiting.get(message.id)?.(message);
  });
}

export async function closeBrowser() {
  const exit = once(chromium, "exit");
  send("Browser.close");
  await exit;
}

async function send(method, params = {}, sessionId) {
  const id = ++lastId;
  chromium.stdio[3].write(JSON.stringify({ id, method, params, sessionId }) + "\0");
  const { result, error } = await new Promise((answer) => waiting.set(id, answer));
  if (error || result.exceptionDetails) throw new Error(`${method}: ${JSON.stringify(error ?? result.exceptionDetails)}`);
  return result;
}

// A tab in a browser of its own, where this client is signed in.
export async function openTab(client) {
  const { browserContextId } = await send("Target.createBrowserContext");
  const { targetId } = await send("Target.createTarget", { url: "about:blank", browserContextId });
  const { sessionId } = await send("Target.attachToTarget", { targetId, flatten: true });
  const tab = new Tab(sessionId);
  for (const [name, value] of client.cookie.split("; ").map((pair) => pair.split("="))) {
    await tab.send("Network.setCookie", { name, value, url: URL, secure: name.startsWith("__") });
  }
  return tab;
}

class Tab {
  constructor(sessionId) {
    this.send = (method, params) => send(method, params, sessionId);
  }

  async run(fn, ...args) {
    const expression = `(${fn})(...${JSON.stringify(args)})`;
    return (await this.send("Runtime.evaluate", { expression, returnByValue: true })).result.value;
  }

  // Waits for a match to show, and returns its middle.
  find(selector) {
    const middle = (selector) => {
      const element = [...document.querySelectorAll(selector)].find((it) => it.checkVisibility({ visibilityProperty: true }));
      const isMoving = (it) => it.playState === "running" && it.effect.getTiming().iterations < Infinity;
      if (!element || document.getAnimations().some(isMoving)) return null;
      element.scrollIntoView({ block: "nearest", behavior: "instant" });
      const box = element.getBoundingClientRect();
      return { x: box.x + box.width / 2, y: box.y + box.height / 2 };
    };
    return waitFor(selector, () => this.run(middle, selector).catch(() => null));
  }

  // The page's script has taken over once it's following changes.
  async visit(path) {
    await this.send("Page.navigate", { url: URL + path });
    const isLive = () => performance.getEntriesByType("resource").some((it) => it.name.includes("/_calls/live"));
    await waitFor(path, () => this.run(isLive).catch(() => false));
    await this.find("main h1, main h2");
  }

  async hover(selector) {
    const point = await this.find(selector);
    await this.send("Input.dispatchMouseEvent", { type: "mouseMoved", ...point });
    return point;
  }

  async click(selector) {
    const point = await this.hover(selector);
    for (const type of ["mousePressed", "mouseReleased"]) {
      await this.send("Input.dispatchMouseEvent", { type, ...point, button: "left", clickCount: 1 });
    }
  }

  async type(selector, text) {
    await this.click(selector);
    await this.run(() => document.activeElement.select());
    await this.send("Input.insertText", { text });
  }

  // The lines of text that show, including those in fields. Each is a list of letters, in the order
  // that they're written, with how far across each is drawn.
  async lines() {
    const { root } = await this.send("DOM.getDocument", { depth: -1, pierce: true });
    const nodes = (node) => [node, ...(node.children ?? []).flatMap(nodes)];
    const fields = nodes(root).filter((node) => ["INPUT", "TEXTAREA"].includes(node.nodeName));
    const lines = [];
    for (const { nodeId } of [root, ...fields.flatMap((field) => field.shadowRoots?.[0].children ?? [])]) {
      const { object } = await this.send("DOM.resolveNode", { nodeId });
      const call = { objectId: object.objectId, functionDeclaration: `${linesIn}`, returnByValue: true };
      lines.push(...(await this.send("Runtime.callFunctionOn", call)).result.value);
    }
    return lines;
  }
}

// This runs in the page, with a node as `this`. It leaves out spaces and invisible marks.
function linesIn() {
  const lines = [];
  const range = document.createRange();
  const texts = document.createTreeWalker(this, NodeFilter.SHOW_TEXT);
  let last;
  while (texts.nextNode()) {
    const text = texts.currentNode;
    let block = text.parentElement;
    if (block.closest(".sr-only") || !block.checkVisibility({ visibilityProperty: true })) continue;
    while (getComputedStyle(block).display === "inline") block = block.parentElement;
    for (const { 0: letter, index } of text.data.matchAll(/[^\s\p{Cf}]/gu)) {
      range.setStart(text, index);
      range.setEnd(text, index + letter.length);
      const box = range.getBoundingClientRect();
      if (last?.block !== block || box.y + box.height / 2 > last.box.bottom) lines.push([]);
      lines.at(-1).push({ letter, x: box.x + box.width / 2 });
      last = { block, box };
    }
  }
  return lines;
}

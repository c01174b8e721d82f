#!/usr/bin/env node
// Types in a group of 1,000 in the built site, and times it. A page test can't, since its clock is
// simulated.
import assert from "node:assert/strict";
import { spawn } from "node:child_process";
import { once } from "node:events";
import { existsSync, mkdtempSync, readFileSync, rmSync } from "node:fs";
import { createServer } from "node:http";
import { tmpdir } from "node:os";
import { extname, join } from "node:path";
import { setTimeout as sleep } from "node:timers/promises";

const proposal = {
  year: 2027,
  targets: Array.from({ length: 1000 }, (_, i) => ({
    id: i + 1,
    name: `P${i + 1}`,
    position: {
      ra: (325 + 0.3 * (i % 32)).toFixed(1),
      dec: (-15 + 0.3 * Math.floor(i / 32)).toFixed(1),
    },
    darkness: "full",
    season: "winter",
    group: "Field",
  })),
};

async function check() {
  // The last of these is flagged, and the first is booked.
  for (const name of ["P1000", "P1"]) {
    await click(".target-row strong", name);
    await typeQuickly("Name", ".target-row strong", `${name} north`);
  }

  await click("[role=tab]", "Schedule");
  await click("button", "Download CSV");
  const csv = join(folder, "sessions.csv");
  for (let tries = 0; tries < 600 && !existsSync(csv); tries++) await sleep(50);
  assert.match(readFileSync(csv, "utf8"), /P1 north \d+/);

  await click("[role=tab]", "Technical case");
  await find(".sheet td", "P1 north");
  await find(".sheet strong", "P1000 north.");

  // These are all the other fields that are saved at each key. None changes a session either.
  await typeQuickly("Title", ".sheet h2", "north");
  await typeQuickly("Investigator", ".byline", "north · Korhaan Array · March 2027 to February 2028");
  await typeQuickly("Scientific aim", ".sheet [aria-label=Aim] p", "north");
}

// Types " north" at the end of a field, until `selector` shows the text that's expected.
async function typeQuickly(label, selector, expected) {
  await inPage(label => {
    const field = [...document.querySelectorAll("label")]
      .find(it => it.textContent.startsWith(label)).control;
    field.focus();
    field.setSelectionRange(field.value.length, field.value.length);
  }, label);

  const start = performance.now();
  for (const key of " north") {
    await send("Input.dispatchKeyEvent", { type: "keyDown", key, text: key });
    await send("Input.dispatchKeyEvent", { type: "keyUp", key });
    await nextFrame();
  }

  const took = Math.round(performance.now() - start);
  console.log(`${expected}: ${took} ms`);
  assert(took <= 3000, `six letters in ${label} took ${took} ms`);
  await find(selector, expected);
  await find(".totals .whole dd", "673 h 51 min");
}

// The place of the element that has just this text, among those that match.
async function find(selector, text) {
  const place = await inPage((selector, text) => {
    return [...document.querySelectorAll(selector)].findIndex(it => it.textContent.trim() == text);
  }, selector, text);
  assert(place >= 0, `no ${selector} shows "${text}"`);
  return place;
}

async function click(selector, text) {
  const place = await find(selector, text);
  await inPage((selector, place) => document.querySelectorAll(selector)[place].click(), selector, place);
  await nextFrame();
}

function nextFrame() {
  return inPage(() => new Promise(done => requestAnimationFrame(() => setTimeout(done))));
}

async function inPage(code, ...values) {
  const { result, exceptionDetails } = await send("Runtime.evaluate", {
    expression: `(${code})(...${JSON.stringify(values)})`,
    awaitPromise: true,
    returnByValue: true,
    userGesture: true,
  });
  assert(!exceptionDetails, result.description);
  return result.value;
}

// The rest serves the site, and talks to Chromium by its debugging protocol.
const types = { ".html": "text/html", ".js": "text/javascript", ".css": "text/css" };
const server = createServer((request, response) => {
  const path = join(process.env.SITE, request.url);
  if (!existsSync(path)) return response.writeHead(404).end();
  response.writeHead(200, { "content-type": types[extname(path)] ?? "" }).end(readFileSync(path));
}).listen(0, "127.0.0.1");

const folder = mkdtempSync(join(tmpdir(), "typing-"));
const chromium = spawn(
  process.env.CHROME ?? process.env.CHROME_PATH ?? "chromium",
  ["--headless", "--no-sandbox", "--remote-debugging-pipe", `--user-data-dir=${folder}`],
  { stdio: ["ignore", "ignore", "ignore", "pipe", "pipe"], timeout: 300_000 },
);
const closed = once(chromium, "close");

const waiting = [];
let unread = "", sessionId;
chromium.stdio[4].setEncoding("utf8").on("data", data => {
  const messages = (unread + data).split("\0");
  unread = messages.pop();
  for (const message of messages.map(it => JSON.parse(it))) waiting[message.id]?.(message);
});

async function send(method, params) {
  const reply = new Promise(resolve => waiting.push(resolve));
  chromium.stdio[3].write(`${JSON.stringify({ id: waiting.length - 1, method, params, sessionId })}\0`);
  const { result, error } = await reply;
  assert(!error, error?.message);
  return result;
}

// If Chromium has gone, nothing then keeps the script waiting, and it fails.
server.unref();
try {
  await send("Browser.setDownloadBehavior", { behavior: "allow", downloadPath: folder });
  const { targetId } = await send("Target.createTarget", { url: "about:blank" });
  ({ sessionId } = await send("Target.attachToTarget", { targetId, flatten: true }));
  await send("Page.enable");
  await send("Emulation.setDeviceMetricsOverride", { width: 1280, height: 800, deviceScaleFactor: 1, mobile: false });
  await send("Page.addScriptToEvaluateOnNewDocument", {
    source: `localStorage.setItem("proposal", ${JSON.stringify(JSON.stringify(proposal))})`,
  });
  await send("Page.navigate", { url: `http://127.0.0.1:${server.address().port}/index.html` });
  while (!(await inPage(() => !!document.querySelector(".target-row")))) await sleep(50);
  await check();
} finally {
  sessionId = undefined;
  send("Browser.close");
  await closed;
  rmSync(folder, { recursive: true, force: true, maxRetries: 5 });
}

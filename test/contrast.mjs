#!/usr/bin/env node
// Looks at the built page's pixels in light and dark contrast themes, which a page test can't turn on.
import assert from "node:assert/strict";
import { spawn, spawnSync } from "node:child_process";
import { once } from "node:events";
import fs from "node:fs";
import http from "node:http";
import os from "node:os";
import path from "node:path";

const { SITE, SKIP_FILE, CHROME, CHROME_PATH } = process.env;
const chromium = [CHROME_PATH, CHROME, "chromium", "chromium-browser", "google-chrome"].find(
  (name) => name && spawnSync(name, ["--version"]).status === 0,
);

if (!chromium) {
  fs.writeFileSync(SKIP_FILE, "Chromium wasn't found.");
  process.exit(0);
}

const types = { ".html": "text/html", ".js": "text/javascript", ".css": "text/css" };
const server = http.createServer((request, response) => {
  const file = path.join(SITE, request.url === "/" ? "index.html" : request.url);
  if (!fs.existsSync(file)) return response.writeHead(404).end();
  response.writeHead(200, { "content-type": types[path.extname(file)] ?? "" });
  response.end(fs.readFileSync(file));
});

await once(server.listen(0, "127.0.0.1"), "listening");
const folder = fs.mkdtempSync(path.join(os.tmpdir(), "contrast-"));
const flags = ["--headless", "--remote-debugging-pipe", `--user-data-dir=${folder}`];
if (process.getuid() === 0) flags.push("--no-sandbox");
const browser = spawn(chromium, flags, { stdio: ["ignore", "ignore", "ignore", "pipe", "pipe"] });
const deadline = setTimeout(() => assert.fail("Chromium stopped answering"), 120_000);
process.on("exit", () => browser.kill());

// Chromium's DevTools protocol is JSON, with a zero byte after each message.
const waiting = new Map();
let received = "", lastId = 0, sessionId;
browser.stdio[4].setEncoding("utf8").on("data", (text) => {
  const messages = (received + text).split("\0");
  received = messages.pop();
  for (const message of messages.map((it) => JSON.parse(it))) waiting.get(message.id)?.(message);
});

async function send(method, params = {}) {
  const id = ++lastId;
  browser.stdio[3].write(JSON.stringify({ id, method, params, sessionId }) + "\0");
  const { result, error } = await new Promise((resolve) => waiting.set(id, resolve));
  assert(!error && !result.exceptionDetails, JSON.stringify(error ?? result));
  return result;
}

async function inPage(code, ...values) {
  const expression = `(${code})(...${JSON.stringify(values)})`;
  const options = { expression, awaitPromise: true, returnByValue: true };
  return (await send("Runtime.evaluate", options)).result.value;
}

async function waitFor(selector) {
  while (!(await inPage((it) => !!document.querySelector(it), selector))) {
    await new Promise((resolve) => setTimeout(resolve, 50));
  }
}

async function click(selector) {
  await waitFor(selector);
  await inPage((it) => document.querySelector(it).click(), selector);
}

// Returns an element as it's drawn, as 24 rows of 24 pixels.
async function look(selector) {
  await waitFor(selector);
  const box = await inPage((it) => {
    document.activeElement.blur();
    for (const animation of document.getAnimations()) animation.finish();
    const { x, y, width, height } = document.querySelector(it).getBoundingClientRect();
    return [x, y, width, height].map((length) => Math.round(length) * devicePixelRatio);
  }, selector);

  const { data } = await send("Page.captureScreenshot", { optimizeForSpeed: true });
  return inPage(async (png, box) => {
    const bytes = Uint8Array.from(atob(png), (it) => it.charCodeAt(0));
    const canvas = new OffscreenCanvas(24, 24).getContext("2d");
    canvas.imageSmoothingQuality = "high";
    canvas.drawImage(await createImageBitmap(new Blob([bytes]), ...box), 0, 0, 24, 24);
    const places = [...Array(24).keys()];
    return places.map((y) => places.map((x) => [...canvas.getImageData(x, y, 1, 1).data]));
  }, data, box);
}

// Counts the pixels of each picture that have nothing like them nearby in the other. So an edge
// that falls a little differently doesn't count.
function difference(one, other) {
  const near = (list, at) => list.slice(Math.max(0, at - 1), at + 2);
  const isOutside = (value, others) =>
    value < Math.min(...others) - 48 || value > Math.max(...others) + 48;

  const count = (picture, against) =>
    picture.flatMap((row, y) => row.filter((pixel, x) => {
      const around = near(against, y).flatMap((it) => near(it, x));
      return pixel.some((value, channel) => isOutside(value, around.map((it) => it[channel])));
    })).length;

  return count(one, other) + count(other, one);
}

const faults = [];
let theme;

function expectUnlike(what, one, other) {
  if (difference(one, other) < 8) faults.push(`${theme}: ${what} look alike`);
}

// Today is March 6, 2027.
const march = (day) => 20_877 + day;
const backup = {
  habits: [
    {
      id: 1,
      label: { name: "Stretch" },
      timeline: { start: march(1), first: "daily" },
      checks: [march(1), march(6)],
    },
    {
      id: 2,
      label: { name: "Swim", color: "blue" },
      timeline: {
        start: march(1),
        first: { with_target: [{ weekly: 3 }, { amount: 20, unit: "laps" }] },
      },
      amounts: [[march(1), 20], [march(2), 5]],
    },
  ],
  pauses: [{ reason: "Away", first: march(3), last: march(4), scope: { only: [1] } }],
  next_id: 3,
};

async function openPage() {
  const { targetId } = await send("Target.createTarget", { url: "about:blank" });
  ({ sessionId } = await send("Target.attachToTarget", { targetId, flatten: true }));
  const screen = { width: 1280, height: 1200, deviceScaleFactor: 2, mobile: false };
  await send("Emulation.setDeviceMetricsOverride", screen);
  await send("Page.enable");
  const source = "Date.now = () => new Date(2027, 2, 6, 12).getTime()";
  await send("Page.addScriptToEvaluateOnNewDocument", { source });
  await send("Page.navigate", { url: `http://127.0.0.1:${server.address().port}/` });
  await waitFor("input[type=file]");
  await inPage((text) => {
    const [chosen, input] = [new DataTransfer(), document.querySelector("input[type=file]")];
    chosen.items.add(new File([text], "backup.json", { type: "application/json" }));
    input.files = chosen.files;
    input.dispatchEvent(new Event("change", { bubbles: true }));
  }, JSON.stringify(backup));

  await click("dialog button.danger");
  await waitFor('[aria-label="Swim, Mar 6: Due"]');
}

async function checkCards() {
  const [checked, unchecked] = ["Stretch", "Swim"].map((name) => `[aria-label="${name} today"]`);
  expectUnlike("a checked card and an unchecked one", await look(checked), await look(unchecked));
}

async function checkWall() {
  const [missed, paused] = [2, 3].map((day) => `#day-1-${march(day)}`);
  expectUnlike("missed and paused days", await look(missed), await look(paused));
}

await openPage();
for (theme of ["light", "dark"]) {
  const features = [
    { name: "forced-colors", value: "active" },
    { name: "prefers-color-scheme", value: theme },
  ];

  await send("Emulation.setEmulatedMedia", { features });
  await checkCards();
  await checkWall();
}

sessionId = undefined;
send("Browser.close");
await once(browser, "exit");
clearTimeout(deadline);
server.close();
fs.rmSync(folder, { recursive: true, force: true, maxRetries: 5 });
for (const fault of faults) console.error(fault);
process.exitCode = faults.length > 0 ? 1 : 0;

#!/usr/bin/env node
// Looks at the built page's pixels in light and dark contrast themes, which a page test can't turn on.
import assert from "node:assert/strict";
import { spawn, spawnSync } from "node:child_process";
import { once } from "node:events";
import fs from "node:fs";
import http from "node:http";
import os from "node:os";
import path from "node:path";

const { SITE, SKIP_FILE, CHROME, CHROME_PATH } = process.env;
const chromium = [CHROME_PATH, CHROME, "chromium", "chromium-browser", "google-chrome"].find(
  (name) => name && spawnSync(name, ["--version"]).status === 0,
);

if (!chromium) {
  fs.writeFileSync(SKIP_FILE, "Chromium wasn't found.");
  process.exit(0);
}

const types = { ".html": "text/html", ".js": "text/javascript", ".css": "text/css" };
const server = http.createServer((request, response) => {
  const file = path.join(SITE, request.url === "/" ? "index.html" : request.url);
  if (!fs.existsSync(file)) return response.writeHead(404).end();
  response.writeHead(200, { "content-type": types[path.extname(file)] ?? "" });
  response.end(fs.readFileSync(file));
});

await once(server.listen(0, "127.0.0.1"), "listening");
const folder = fs.mkdtempSync(path.join(os.tmpdir(), "contrast-"));
const flags = ["--headless", "--remote-debugging-pipe", `--user-data-dir=${folder}`];
if (process.getuid() === 0) flags.push("--no-sandbox");
const browser = spawn(chromium, flags, { stdio: ["ignore", "ignore", "ignore", "pipe", "pipe"] });
const deadline = setTimeout(() => assert.fail("Chromium stopped answering"), 120_000);
process.on("exit", () => browser.kill());

// Chromium's DevTools protocol is JSON, with a zero byte after each message.
const waiting = new Map();
let received = "", lastId = 0, sessionId;
browser.stdio[4].setEncoding("utf8").on("data", (text) => {
  const messages = (received + text).split("\0");
  received = messages.pop();
  for (const message of messages.map((it) => JSON.parse(it))) waiting.get(message.id)?.(message);
});

async function send(method, params = {}) {
  const id = ++lastId;
  browser.stdio[3].write(JSON.stringify({ id, method, params, sessionId }) + "\0");
  const { result, error } = await new Promise((resolve) => waiting.set(id, resolve));
  assert(!error && !result.exceptionDetails, JSON.stringify(error ?? result));
  return result;
}

async function inPage(code, ...values) {
  const expression = `(${code})(...${JSON.stringify(values)})`;
  const options = { expression, awaitPromise: true, returnByValue: true };
  return (await send("Runtime.evaluate", options)).result.value;
}

async function waitFor(selector) {
  while (!(await inPage((it) => !!document.querySelector(it), selector))) {
    await new Promise((resolve) => setTimeout(resolve, 50));
  }
}

async function click(selector) {
  await waitFor(selector);
  await inPage((it) => document.querySelector(it).click(), selector);
}

// Given a selector for each name, returns each element as it's drawn, as 24 rows of 24 pixels.
async function look(selectors) {
  for (const selector of Object.values(selectors)) await waitFor(selector);
  await inPage(() => {
    document.activeElement.blur();
    for (const animation of document.getAnimations()) animation.finish();
  });

  const { data } = await send("Page.captureScreenshot", { optimizeForSpeed: true });
  return inPage(async (png, selectors) => {
    const screen = new Blob([Uint8Array.from(atob(png), (it) => it.charCodeAt(0))]);
    const [pictures, places] = [{}, [...Array(24).keys()]];
    for (const [name, selector] of Object.entries(selectors)) {
      const { x, y, width, height } = document.querySelector(selector).getBoundingClientRect();
      const box = [x, y, width, height].map((length) => Math.round(length) * devicePixelRatio);
      const canvas = new OffscreenCanvas(24, 24).getContext("2d");
      canvas.imageSmoothingQuality = "high";
      canvas.drawImage(await createImageBitmap(screen, ...box), 0, 0, 24, 24);
      const pixel = (x, y) => [...canvas.getImageData(x, y, 1, 1).data];
      pictures[name] = places.map((y) => places.map((x) => pixel(x, y)));
    }

    return pictures;
  }, data, selectors);
}

// Counts the pixels of each picture that have nothing like them nearby in the other. So an edge
// that falls a little differently doesn't count.
function difference(one, other) {
  const near = (list, at) => list.slice(Math.max(0, at - 1), at + 2);
  const isOutside = (value, others) =>
    value < Math.min(...others) - 48 || value > Math.max(...others) + 48;

  const count = (picture, against) =>
    picture.flatMap((row, y) => row.filter((pixel, x) => {
      const around = near(against, y).flatMap((it) => near(it, x));
      return pixel.some((value, channel) => isOutside(value, around.map((it) => it[channel])));
    })).length;

  return count(one, other) + count(other, one);
}

const faults = [];
let theme;

function expectAllUnlike(where, pictures) {
  const entries = Object.entries(pictures);
  for (const [at, [name, picture]] of entries.entries()) {
    for (const [otherName, other] of entries.slice(at + 1)) {
      if (difference(picture, other) >= 8) continue;
      faults.push(`${theme}, ${where}: ${name} and ${otherName} look alike`);
    }
  }
}

// Today is March 6, 2027.
const march = (day) => 20_877 + day;
const backup = {
  habits: [
    {
      id: 1,
      label: { name: "Stretch" },
      timeline: { start: march(1), first: "daily" },
      checks: [march(1), march(6)],
    },
    {
      id: 2,
      label: { name: "Swim", color: "blue" },
      timeline: {
        start: march(1),
        first: { with_target: [{ weekly: 3 }, { amount: 20, unit: "laps" }] },
      },
      amounts: [[march(1), 20], [march(2), 5]],
    },
  ],
  pauses: [{ reason: "Away", first: march(3), last: march(4), scope: { only: [1] } }],
  next_id: 3,
};

async function openPage() {
  const { targetId } = await send("Target.createTarget", { url: "about:blank" });
  ({ sessionId } = await send("Target.attachToTarget", { targetId, flatten: true }));
  const screen = { width: 1280, height: 1200, deviceScaleFactor: 2, mobile: false };
  await send("Emulation.setDeviceMetricsOverride", screen);
  await send("Page.enable");
  const source = "Date.now = () => new Date(2027, 2, 6, 12).getTime()";
  await send("Page.addScriptToEvaluateOnNewDocument", { source });
  await send("Page.navigate", { url: `http://127.0.0.1:${server.address().port}/` });
  await waitFor("input[type=file]");
  await inPage((text) => {
    const [chosen, input] = [new DataTransfer(), document.querySelector("input[type=file]")];
    chosen.items.add(new File([text], "backup.json", { type: "application/json" }));
    input.files = chosen.files;
    input.dispatchEvent(new Event("change", { bubbles: true }));
  }, JSON.stringify(backup));

  await click("dialog button.danger");
  await waitFor('[aria-label="Swim, Mar 6: Due"]');
}

const forEach = (names, selector) => Object.fromEntries(names.map((it) => [it, selector(it)]));

// Each kind of day, with a habit and a day of March that's of that kind.
const days = {
  done: [1, 1],
  missed: [1, 2],
  paused: [1, 3],
  short: [2, 2],
  rest: [2, 3],
  due: [2, 6],
};

const kinds = Object.keys(days);
const tile = (kind) => (kind === "short" ? ".tile.short" : `.tile.is-${kind}:not(.short)`);

async function checkCards() {
  const card = (name) => `[aria-label="${name} today"]`;
  expectAllUnlike("cards", await look({ checked: card("Stretch"), unchecked: card("Swim") }));
}

async function checkWall() {
  const wall = await look(forEach(kinds, (it) => `#day-${days[it][0]}-${march(days[it][1])}`));
  const others = await look({ upcoming: tile("upcoming"), unstarted: tile("not_started") });
  expectAllUnlike("wall", { ...wall, ...others });

  const legend = await look(forEach(kinds, (it) => `.legend ${tile(it)}`));
  const marks = await look({ streak: ".legend .ribbon", "new schedule": ".legend .divider" });
  expectAllUnlike("legend", { ...legend, ...marks, unstarted: others.unstarted });
  for (const kind of kinds) {
    const distance = (other) => difference(wall[kind], legend[other]);
    if (kinds.every((other) => other === kind || distance(other) > distance(kind))) continue;
    faults.push(`${theme}, wall: ${kind} doesn't match the legend`);
  }
}

async function checkYears() {
  const pictures = {};
  for (const [at, name] of ["Stretch", "Swim"].entries()) {
    await click(`[aria-label="Open ${name}"]`);
    await waitFor(".year");
    const shown = [...kinds.filter((it) => days[it][0] === at + 1), "not_started"];
    Object.assign(pictures, await look(forEach(shown, (it) => `.year ${tile(it)}`)));
    await click('dialog [aria-label="Close"]');
  }

  expectAllUnlike("year", pictures);
}

async function checkForm() {
  await click('[aria-label="New habit"]');
  await waitFor(".swatch");
  const colors = ["green", "teal", "blue", "violet", "pink", "red", "orange", "gold"];
  const swatches = await look(forEach(colors, (it) => `label.tint-${it} .swatch`));
  const middles = new Set(colors.map((it) => `${swatches[it][12][12]}`));
  if (middles.size < colors.length) faults.push(`${theme}, form: some colors are the same`);

  // A choice has to look different once it's chosen.
  for (const input of ["[aria-label=gold]", "[aria-label=water]", "[name=rhythm]:not(:checked)"]) {
    await inPage((it) => (document.querySelector(it).parentElement.id = "choice"), input);
    const before = await look({ [input]: "#choice" });
    await click(input);
    expectAllUnlike("form", { ...before, "the same, chosen": (await look(["#choice"]))[0] });
    await inPage(() => document.querySelector("#choice").removeAttribute("id"));
  }

  await click("dialog footer [type=button]");
}

await openPage();
for (theme of ["light", "dark"]) {
  const features = [
    { name: "forced-colors", value: "active" },
    { name: "prefers-color-scheme", value: theme },
  ];

  await send("Emulation.setEmulatedMedia", { features });
  await checkCards();
  await checkWall();
  await checkYears();
  await checkForm();
}

sessionId = undefined;
send("Browser.close");
await once(browser, "exit");
clearTimeout(deadline);
server.close();
fs.rmSync(folder, { recursive: true, force: true, maxRetries: 5 });
for (const fault of faults) console.error(fault);
process.exitCode = faults.length > 0 ? 1 : 0;

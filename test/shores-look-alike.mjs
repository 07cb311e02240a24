#!/usr/bin/env node
// Twins are equally hard only if the ground makes no difference to how a patch looks on screen. A
// page test reads a canvas's own pixels, and can't see a style that dims, blurs or covers it. So
// this shows the same mud on two shores of the built site, and compares screenshots.
import assert from "node:assert/strict";
import { spawn } from "node:child_process";
import { once } from "node:events";
import { mkdtempSync, readFileSync } from "node:fs";
import { rm } from "node:fs/promises";
import { createServer } from "node:http";
import { tmpdir } from "node:os";
import { extname, join } from "node:path";
import { setTimeout as sleep } from "node:timers/promises";

// A seed gives a position the same mud at either length, and with this one these are all empty.
const seed = 3;
const cases = [
  { position: 16, short: "The Long Flats", full: "Ferry Landing" },
  { position: 50, short: "Heron Reach", full: "The Long Flats" },
  { position: 86, short: "Drowned Village", full: "The Long Flats" },
];

// One for each layout in style.css.
const windows = [[1280, 800], [390, 800], [844, 390]];

function serveSite() {
  const types = { ".html": "text/html", ".js": "text/javascript", ".css": "text/css" };
  return createServer((request, response) => {
    const file = join(process.env.SITE, request.url === "/" ? "index.html" : request.url);
    try {
      const body = readFileSync(file);
      response.writeHead(200, { "content-type": types[extname(file)] ?? "text/plain" }).end(body);
    } catch {
      response.writeHead(404).end();
    }
  }).listen(0, "127.0.0.1");
}

function startChromium(profile) {
  const flags = ["--headless", "--remote-debugging-pipe", `--user-data-dir=${profile}`];

  // Chromium won't start as root without this. It only ever loads our own page.
  if (process.getuid() === 0) flags.push("--no-sandbox");
  const program = process.env.CHROME_PATH ?? process.env.CHROME ?? "chromium";
  return spawn(program, flags, { stdio: ["ignore", "ignore", "ignore", "pipe", "pipe"] });
}

// Returns a function that sends a DevTools command to a new tab, and waits for its result.
async function openTab(chromium) {
  const waiting = new Map();
  let lastId = 0, unread = "", sessionId;
  chromium.stdio[4].setEncoding("utf8").on("data", (chunk) => {
    const messages = (unread + chunk).split("\0");
    unread = messages.pop();
    for (const reply of messages.map((text) => JSON.parse(text))) waiting.get(reply.id)?.(reply);
  });

  async function send(method, params = {}) {
    const id = ++lastId;
    chromium.stdio[3].write(JSON.stringify({ id, method, params, sessionId }) + "\0");
    const reply = await new Promise((resolve) => waiting.set(id, resolve));
    assert(!reply.error, `${method}: ${reply.error?.message}`);
    return reply.result;
  }

  const { targetId } = await send("Target.createTarget", { url: "about:blank" });
  ({ sessionId } = await send("Target.attachToTarget", { targetId, flatten: true }));
  return send;
}

// Runs code in the page until it gives something, and returns that.
async function until(send, expression) {
  for (let tries = 0; tries < 600; tries++) {
    const { result } = await send("Runtime.evaluate", { expression, returnByValue: true });
    if (result.subtype !== "error" && result.value) return result.value;
    await sleep(50);
  }

  assert.fail(`this never came true: ${expression}`);
}

function click(send, selector) {
  return until(send, `(document.querySelector("${selector}:enabled").click(), true)`);
}

async function look(send, address, length, position) {
  const answers = Array(position).fill({ choice: "wave_on", ms: 900 });
  const book = JSON.stringify({ seed, length, ms_so_far: 0, answers });
  const { identifier } = await send("Page.addScriptToEvaluateOnNewDocument", {
    source: `localStorage.setItem("survey-3", ${JSON.stringify(book)})`,
  });
  await send("Page.navigate", { url: address });
  await click(send, ".saved");
  await send("Page.removeScriptToEvaluateOnNewDocument", { identifier });
  await click(send, ".field .caption .primary");

  const seen = await until(send, `(() => {
    const mud = document.querySelector(".field .mud");
    const { x, y, width, height } = mud.getBoundingClientRect();
    return mud.width >= 800 && {
      shore: document.querySelector("h1").textContent,
      box: { x: x + scrollX, y: y + scrollY, width, height },
      isStill: document.getAnimations().every(({ effect }) => !effect.target.contains(mud)),
    };
  })()`);
  const { data } = await send("Page.captureScreenshot", { clip: { ...seen.box, scale: 1 } });

  // Otherwise the page would save its time as it closed, perhaps over the next survey.
  await click(send, "[aria-label=Pause]");
  return { ...seen, picture: data };
}

async function compareShores(chromium, server) {
  await once(server, "listening");
  const address = `http://127.0.0.1:${server.address().port}/`;
  const send = await openTab(chromium);
  await send("Page.enable");
  for (const [width, height] of windows) {
    const screen = { width, height, deviceScaleFactor: 1, mobile: false };
    await send("Emulation.setDeviceMetricsOverride", screen);
    const pictures = new Set();
    for (const { position, short, full } of cases) {
      const one = await look(send, address, "short", position);
      const other = await look(send, address, "full", position);
      const which = `${short} and ${full}, at ${width} by ${height}`;
      assert.deepEqual([one.shore, other.shore], [short, full]);
      assert.deepEqual(one.box, other.box, `the patch has another size or place on ${which}`);
      assert(one.isStill && other.isStill, `the patch is animated on one of ${which}`);
      assert(one.picture === other.picture, `the same mud looks different on ${which}`);
      pictures.add(one.picture);
    }

    assert.equal(pictures.size, cases.length, "the screenshots don't show the mud");
  }
}

const profile = mkdtempSync(join(tmpdir(), "shores-"));
const [server, chromium] = [serveSite(), startChromium(profile)];
const closed = once(chromium, "close");
try {
  await Promise.race([
    compareShores(chromium, server),
    closed.then(() => assert.fail("Chromium stopped")),
    sleep(240_000, null, { ref: false }).then(() => assert.fail("it took too long")),
  ]);
} finally {
  server.close();
  chromium.kill();
  await closed;

  // Chromium's helpers may still be writing. Unlike rmSync, this lists the files again at each try.
  await rm(profile, { recursive: true, force: true, maxRetries: 10 });
}

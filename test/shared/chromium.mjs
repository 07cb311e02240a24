// Drives the built site in Chromium, for the scripts in test/ and slow/.
import assert from "node:assert/strict";
import { spawn } from "node:child_process";
import { once } from "node:events";
import { mkdtempSync, readFileSync } from "node:fs";
import { rm } from "node:fs/promises";
import { createServer } from "node:http";
import { tmpdir } from "node:os";
import { extname, join } from "node:path";
import { setTimeout as sleep } from "node:timers/promises";

// It's spelled out, and not taken from the page, so that the scripts fail if the key changes.
const surveyKey = "survey-3";

function serveSite() {
  const types = { ".html": "text/html", ".js": "text/javascript", ".css": "text/css" };
  return createServer((request, response) => {
    const file = join(process.env.SITE, request.url === "/" ? "index.html" : request.url);
    try {
      const body = readFileSync(file);
      response.writeHead(200, { "content-type": types[extname(file)] ?? "text/plain" }).end(body);
    } catch {
      response.writeHead(404).end();
    }
  }).listen(0, "127.0.0.1");
}

function startChromium(profile, moreFlags) {
  const flags = ["--headless", "--remote-debugging-pipe", `--user-data-dir=${profile}`];

  // Chromium won't start as root without this. It only ever loads our own page.
  if (process.getuid() === 0) flags.push("--no-sandbox");
  const program = process.env.CHROME_PATH ?? process.env.CHROME ?? "chromium";
  const stdio = ["ignore", "ignore", "ignore", "pipe", "pipe"];
  return spawn(program, [...flags, ...moreFlags], { stdio });
}

// Returns a function that sends a DevTools command to a new tab, and waits for its result.
async function openTab(chromium) {
  const waiting = new Map();
  let lastId = 0, unread = "", sessionId;
  chromium.stdio[4].setEncoding("utf8").on("data", (chunk) => {
    const messages = (unread + chunk).split("\0");
    unread = messages.pop();
    for (const reply of messages.map((text) => JSON.parse(text))) waiting.get(reply.id)?.(reply);
  });

  async function send(method, params = {}) {
    const id = ++lastId;
    chromium.stdio[3].write(JSON.stringify({ id, method, params, sessionId }) + "\0");
    const reply = await new Promise((resolve) => waiting.set(id, resolve));
    assert(!reply.error, `${method}: ${reply.error?.message}`);
    return reply.result;
  }

  const { targetId } = await send("Target.createTarget", { url: "about:blank" });
  ({ sessionId } = await send("Target.attachToTarget", { targetId, flatten: true }));
  return send;
}

// Runs code in the page until it gives something, and returns that.
export async function until(send, expression) {
  for (let tries = 0; tries < 600; tries++) {
    const { result } = await send("Runtime.evaluate", { expression, returnByValue: true });
    if (result.subtype !== "error" && result.value) return result.value;
    await sleep(50);
  }

  assert.fail(`this never came true: ${expression}`);
}

export function click(send, selector) {
  return until(send, `(document.querySelector("${selector}:enabled").click(), true)`);
}

// Opens the home screen with this survey saved.
export async function load(send, address, book) {
  const { identifier } = await send("Page.addScriptToEvaluateOnNewDocument", {
    source: `localStorage.setItem("${surveyKey}", ${JSON.stringify(JSON.stringify(book))})`,
  });
  await send("Page.navigate", { url: address });
  await until(send, `document.querySelector(".saved") !== null`);
  await send("Page.removeScriptToEvaluateOnNewDocument", { identifier });
}

export function savedSurvey(send) {
  return until(send, `JSON.parse(localStorage.getItem("${surveyKey}"))`);
}

// Calls `check` with a tab and the site's address, and then stops all that it started.
export async function withTab(check, flags = []) {
  const profile = mkdtempSync(join(tmpdir(), "mud-"));
  const [server, chromium] = [serveSite(), startChromium(profile, flags)];
  const closed = once(chromium, "close");
  async function run() {
    await once(server, "listening");
    const send = await openTab(chromium);
    await send("Page.enable");
    await check(send, `http://127.0.0.1:${server.address().port}/`);
  }

  try {
    await Promise.race([
      run(),
      closed.then(() => assert.fail("Chromium stopped")),
      sleep(540_000, null, { ref: false }).then(() => assert.fail("it took too long")),
    ]);
  } finally {
    server.close();
    chromium.kill();
    await closed;

    // Chromium's helpers may still be writing. Unlike rmSync, this lists the files at each try.
    await rm(profile, { recursive: true, force: true, maxRetries: 10 });
  }
}

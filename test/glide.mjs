#!/usr/bin/env node
// A finger that stops a gliding page paints nothing. A page test can't show that, since its page
// never glides, so this drives the built site in Chromium, as a phone of 390 by 844.
import assert from "node:assert/strict";
import { spawn } from "node:child_process";
import { once } from "node:events";
import fs from "node:fs";
import http from "node:http";
import os from "node:os";
import path from "node:path";
import { setTimeout as sleep } from "node:timers/promises";

const types = { ".html": "text/html", ".js": "text/javascript", ".css": "text/css" };
const server = http.createServer((request, response) => {
  const file = path.join(process.env.SITE, request.url === "/" ? "index.html" : request.url);
  if (!fs.existsSync(file)) return response.writeHead(404).end();
  response.setHeader("content-type", types[path.extname(file)] ?? "image/svg+xml");
  response.end(fs.readFileSync(file));
});
await once(server.listen(0, "127.0.0.1"), "listening");

const profile = fs.mkdtempSync(path.join(os.tmpdir(), "glide-"));
const flags = ["--headless", "--remote-debugging-pipe", `--user-data-dir=${profile}`];
if (process.getuid() === 0) flags.push("--no-sandbox");
const chromium = spawn(process.env.CHROME_PATH ?? process.env.CHROME ?? "chromium", flags, {
  stdio: ["ignore", "ignore", "ignore", "pipe", "pipe"],
  timeout: 300_000,
});
const exited = once(chromium, "exit");

const askers = [];
let unread = "", sessionId;
chromium.stdio[4].setEncoding("utf8").on("data", text => {
  const messages = (unread + text).split("\0");
  unread = messages.pop();
  for (const message of messages.map(it => JSON.parse(it))) askers[message.id]?.(message);
});

async function send(method, params = {}) {
  const answer = await Promise.race([exited, new Promise(asker => {
    const id = askers.push(asker) - 1;
    chromium.stdio[3].write(JSON.stringify({ id, method, params, sessionId }) + "\0");
  })]);
  assert(answer.result, `${method} failed: ${JSON.stringify(answer)}`);
  return answer.result;
}

async function read(expression) {
  const answer = await send("Runtime.evaluate", { expression, returnByValue: true, awaitPromise: true });
  assert.equal(answer.exceptionDetails, undefined);
  return answer.result.value;
}

// Waits until the year is divided and the page has been still for ten frames.
async function settle() {
  while (!await read(`!!document.querySelector(".night.yours")`)) await sleep(50);
  await read(`(async () => {
    for (let still = 0, y; still < 10; still = y === scrollY ? still + 1 : 0) {
      y = scrollY;
      await new Promise(requestAnimationFrame);
    }
  })()`);
}

// The moves say when they were made, so that a slow machine flicks as fast as any other.
async function touch(from, moves = []) {
  const began = Date.now() / 1000;
  const event = (type, touchPoints, at) =>
    send("Input.dispatchTouchEvent", { type, touchPoints, timestamp: began + 0.012 * at });
  const sent = [event("touchStart", [from], 0)];
  for (const [at, to] of moves.entries()) {
    await sleep(12);
    sent.push(event("touchMove", [to], at + 1));
  }
  await Promise.all(sent);
  await event("touchEnd", [], moves.length + 1);
}

const nightAt = (month, day) => (Date.UTC(2027, month - 1, day) - Date.UTC(2027, 0, 1)) / 86_400_000;
const undo = `document.querySelector("[aria-label=Undo]")`;
const nights = () => read(`[...document.querySelectorAll(".night")].map(it => [...it.classList].sort()).join(" ")`);
const middleOf = night => read(`{
  const box = document.querySelector("#night-${night}").getBoundingClientRect();
  ({ x: box.x + box.width / 2, y: box.y + box.height / 2 });
}`);

// Flicks the page up, and stops it on a night with this wish, aiming for `night`. How far a page
// glides varies, so each try sets off from where the last one should have.
async function stopGlide(delay, night, wish, slip) {
  const before = await nights();
  const { x, y } = await middleOf(night);
  const aim = y + await read("scrollY");
  let start = aim - 1200;
  for (let tries = 0; tries < 20; tries++) {
    await read(`scrollTo(0, ${start})`);
    await settle();
    await touch({ x, y: 700 }, [1, 2, 3, 4, 5, 6].map(it => ({ x, y: 700 - 45 * it })));
    await sleep(delay);
    await read("clicked = false");
    await touch({ x, y: 500 }, slip ? [{ x: x + slip, y: 500 }] : []);
    await settle();

    // If the glide was already over, as it can be on a busy machine, that was a tap.
    if (await read("clicked")) {
      await read(`${undo}.click()`);
      continue;
    }

    assert(await read(`${undo}.disabled`), `stopping a glide after ${delay} ms painted a night`);
    assert(await nights() === before, "a wish or a stay has changed");
    if (await read(`pressed.target.matches(".night.wish-${wish}")`)) return;
    start += aim - await read("pressed.pageY");
  }

  assert.fail(`no glide could be stopped on a night that's ${wish}`);
}

async function paintedBy(first, last) {
  await read(`document.querySelector("#night-${first}").scrollIntoView({ block: "center" })`);
  await settle();
  await read(`before = new Set(document.querySelectorAll(".night.wish-longed_for"))`);
  await touch(await middleOf(first), first === last ? [] : [await middleOf(last)]);
  await sleep(500);
  await settle();
  return read(`[...new Set(document.querySelectorAll(".night.wish-longed_for")).difference(before)].map(it => it.ariaLabel.split(":")[0])`);
}

try {
  const { targetId } = await send("Target.createTarget", { url: "about:blank" });
  ({ sessionId } = await send("Target.attachToTarget", { targetId, flatten: true }));
  await send("Emulation.setDeviceMetricsOverride", { width: 390, height: 844, deviceScaleFactor: 1, mobile: true });
  await send("Emulation.setTouchEmulationEnabled", { enabled: true });

  // The example's year comes from the clock.
  await send("Page.enable");
  await send("Page.addScriptToEvaluateOnNewDocument", { source: `{
    const now = Date.now, ahead = Date.UTC(2027, 2, 1) - now();
    Date.now = () => now() + ahead;
    addEventListener("pointerdown", event => window.pressed = event, true);
    addEventListener("click", () => window.clicked = true, true);
  }` });
  await send("Page.navigate", { url: `http://127.0.0.1:${server.address().port}/` });
  await settle();
  assert.equal(await read(`document.querySelector("h1").textContent`), "Loon Lake Cabin 2027");

  // In the example, 13 April is blank and 7 September is impossible. A finger may slip a little.
  for (const [delay, slip] of [[100, 0], [200, 0], [300, 0], [200, 10]]) {
    await stopGlide(delay, nightAt(4, 13), "blank", slip);
    await stopGlide(delay, nightAt(9, 7), "impossible", slip);
  }

  assert.deepEqual(await paintedBy(nightAt(1, 6), nightAt(1, 6)), ["Wednesday 6 January"]);
  assert.deepEqual(await paintedBy(nightAt(1, 12), nightAt(1, 14)), [
    "Tuesday 12 January", "Wednesday 13 January", "Thursday 14 January",
  ]);
} finally {
  server.close();
  chromium.stdio[3].end();
  await exited;
  await fs.promises.rm(profile, { recursive: true, maxRetries: 10 });
}

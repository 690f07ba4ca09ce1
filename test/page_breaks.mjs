#!/usr/bin/env node
// Checks that a printout never splits a vial's caption or its row of the worksheet between sheets.
// A page test can't split the page, so this flows the print styles through columns the size of a
// sheet, which Chromium breaks in the same way.
import { spawn } from "node:child_process";
import { once } from "node:events";
import fs from "node:fs";
import http from "node:http";
import os from "node:os";
import path from "node:path";

// In pixels. The heights run from US Letter to A4, so that a break falls at every place in a row.
const paperWidth = 680;
const paperHeights = Array.from({ length: 100 }, (_, index) => 930 + index);

// This runs in the page. It fills in the longest row, and returns what's torn on each paper.
async function findTorn(width, heights) {
  const pause = () => new Promise(resolve => setTimeout(resolve, 50));
  const all = selector => [...document.querySelectorAll(selector)];
  const find = async (selector, text) => {
    for (; ; await pause()) {
      const found = all(selector).find(it => it.textContent.trim() === text);
      if (found) return found;
    }
  };

  (await find("button", "Fill in a series")).click();
  for (const [label, text] of [["Divide each time by", "2"], ["How many", "30"]]) {
    const field = (await find("label", label)).control;
    field.value = text;
    field.dispatchEvent(new Event("input", { bubbles: true }));
    await pause();
  }

  (await find("button", "Replace the samples")).click();
  await find(".cell-vial", "AE Sample 30");

  const torn = [];
  for (const height of heights) {
    document.body.style.cssText = `width: ${width}px; height: ${height}px; min-height: 0;
      columns: ${width}px; column-gap: 0; column-fill: auto`;
    for (const row of all(".node, tbody tr")) {
      const parts = [row, ...row.querySelectorAll(".glass, .caption, .caption p, .cell")];
      const boxes = parts.flatMap(it => [...it.getClientRects()]);
      const sheets = new Set(boxes.map(box => Math.floor((box.left + box.width / 2) / width)));
      if (sheets.size > 1) torn.push(`${height} px: ${row.textContent}`);
    }

    if (document.body.scrollWidth < 3 * width) torn.push(`${height} px: it wasn't split at all`);
  }

  return torn;
}

const types = { ".html": "text/html", ".js": "text/javascript", ".css": "text/css" };
const server = http.createServer((request, response) => {
  const file = path.join(process.env.SITE, request.url === "/" ? "index.html" : request.url);
  if (!fs.existsSync(file)) return response.writeHead(404).end();
  response.writeHead(200, { "content-type": types[path.extname(file)] ?? "text/plain" });
  response.end(fs.readFileSync(file));
});
await once(server.listen(0, "127.0.0.1"), "listening");

// Chromium's sandbox doesn't start for root, and it opens only the site that has just been built.
const profile = fs.mkdtempSync(path.join(os.tmpdir(), "page-breaks-"));
const chromium = spawn(
  process.env.CHROME_PATH || "chromium",
  ["--headless", "--no-sandbox", "--remote-debugging-pipe", `--user-data-dir=${profile}`],
  { stdio: ["ignore", "ignore", "ignore", "pipe", "pipe"] },
);
process.on("exit", () => chromium.kill());
setTimeout(() => { throw new Error("Chromium didn't finish in two minutes"); }, 120_000);

// Chromium's messages are JSON, each ended by a zero byte.
let unread = "", lastId = 0;
chromium.stdio[4].setEncoding("utf8").on("data", text => {
  const messages = (unread + text).split("\0");
  unread = messages.pop();
  for (const it of messages.map(JSON.parse)) chromium.emit(it.method ?? `reply ${it.id}`, it);
});

async function send(method, params = {}, sessionId = undefined) {
  chromium.stdio[3].write(JSON.stringify({ id: ++lastId, method, params, sessionId }) + "\0");
  const [{ result, error }] = await once(chromium, `reply ${lastId}`);
  if (error || result.exceptionDetails) throw new Error(JSON.stringify(error ?? result));
  return result;
}

const { targetId } = await send("Target.createTarget", { url: "about:blank" });
const { sessionId } = await send("Target.attachToTarget", { targetId, flatten: true });
await send("Page.enable", {}, sessionId);
await send("Emulation.setEmulatedMedia", { media: "print" }, sessionId);
const loaded = once(chromium, "Page.loadEventFired");
await send("Page.navigate", { url: `http://127.0.0.1:${server.address().port}/` }, sessionId);
await loaded;

const expression = `(${findTorn})(${paperWidth}, [${paperHeights}])`;
const options = { expression, awaitPromise: true, returnByValue: true };
const torn = (await send("Runtime.evaluate", options, sessionId)).result.value;

send("Browser.close");
await once(chromium, "exit");
fs.rmSync(profile, { recursive: true, force: true, maxRetries: 10 });
for (const line of torn) console.log(`Torn between sheets of ${line}`);
process.exit(torn.length === 0 ? 0 : 1);

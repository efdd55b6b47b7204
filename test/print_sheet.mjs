#!/usr/bin/env node
// Prints measurement sheets from Chromium on Letter paper, and reads the PDFs back. A page test can
// switch to the print styles, but isn't split into sheets of paper.
import assert from "node:assert/strict";
import { spawn } from "node:child_process";
import { once } from "node:events";
import { mkdtempSync, readFileSync, rmSync } from "node:fs";
import { createServer } from "node:http";
import { tmpdir } from "node:os";
import { extname, join } from "node:path";
import { setTimeout as sleep } from "node:timers/promises";
import { inflateSync } from "node:zlib";

const types = { ".html": "text/html", ".css": "text/css", ".js": "text/javascript" };
const server = createServer((request, response) => {
  const path = new URL(request.url, "http://site").pathname.replace(/\/$/, "/index.html");
  try {
    const body = readFileSync(join(process.env.SITE, path));
    response.writeHead(200, { "content-type": types[extname(path)] ?? "text/plain" }).end(body);
  } catch {
    response.writeHead(404).end();
  }
}).listen(0, "127.0.0.1");
await once(server, "listening");

const profile = mkdtempSync(join(tmpdir(), "print-sheet-"));
const chromium = spawn(
  process.env.CHROME_PATH || "chromium",
  ["--headless", "--no-sandbox", "--remote-debugging-pipe", `--user-data-dir=${profile}`],
  { stdio: ["ignore", "ignore", "ignore", "pipe", "pipe"], timeout: 300_000 },
);
const exited = once(chromium, "exit");

// Chromium's DevTools protocol, in which each message ends with a zero byte.
const waiting = [];
let partial = "";
chromium.stdio[4].setEncoding("utf8").on("data", text => {
  const messages = (partial + text).split("\0");
  partial = messages.pop();
  for (const reply of messages.map(message => JSON.parse(message))) waiting[reply.id]?.(reply);
});

async function send(method, params, sessionId) {
  const reply = await Promise.race([
    new Promise(resolve => {
      const id = waiting.push(resolve) - 1;
      chromium.stdio[3].write(JSON.stringify({ id, method, params, sessionId }) + "\0");
    }),
    exited.then(() => ({ error: { message: "Chromium has stopped" } })),
  ]);
  if (reply.error) throw new Error(`${method}: ${reply.error.message}`);
  return reply.result;
}

// A tab on its first visit.
async function openTab() {
  const { browserContextId } = await send("Target.createBrowserContext");
  const url = `http://127.0.0.1:${server.address().port}/`;
  const size = { width: 1440, height: 900 };
  const { targetId } = await send("Target.createTarget", { url, browserContextId, ...size });
  const { sessionId } = await send("Target.attachToTarget", { targetId, flatten: true });

  // Runs an expression in the page until it gives something.
  async function until(expression) {
    for (let tries = 0; tries < 600; tries++) {
      const { result } = await send("Runtime.evaluate", { expression }, sessionId);
      if (result.value) return result.value;
      await sleep(50);
    }
    throw new Error(`the page never answered ${expression}`);
  }

  return {
    until,
    click: label => until(`[...document.querySelectorAll("button")]
      .find(button => button.textContent.trim() == "${label}").click(), true`),
    setDistance: amount => until(`{
      const field = document.querySelector("[aria-label='Race distance']");
      field.value = "${amount}";
      field.dispatchEvent(new Event("input", { bubbles: true }));
    }`),
    // The cells that are cut short on Letter paper, and those that wrap with no directions in them.
    async crampedCells() {
      const paper = { width: 739, height: 979, deviceScaleFactor: 1, mobile: false };
      await send("Emulation.setDeviceMetricsOverride", paper, sessionId);
      await send("Emulation.setEmulatedMedia", { media: "print" }, sessionId);
      const cells = ".pieces tbody tr:has(span) > *, .sheet-marks tbody tr:has(.directions) > *";
      return JSON.parse(await until(`JSON.stringify(
        [...document.querySelectorAll("${cells}")].filter(cell => {
          const text = new Range();
          text.selectNodeContents(cell.querySelector("span") ?? cell);
          const lines = new Set([...text.getClientRects()].map(line => line.top)).size;
          return cell.scrollWidth > cell.clientWidth
            || cell.getBoundingClientRect().right > ${paper.width}
            || (lines > 1 && !cell.textContent.includes(" toward ") && !cell.matches(".directions"));
        }).map(cell => cell.textContent))`));
    },
    async print(options) {
      const letter = { paperWidth: 8.5, paperHeight: 11, ...options };
      const { data } = await send("Page.printToPDF", letter, sessionId);
      return pageTexts(Buffer.from(data, "base64").toString("latin1"));
    },
  };
}

// The text on each page of a PDF, without its spaces. This reads only what Chromium writes.
function pageTexts(pdf) {
  const object = id => pdf.slice(pdf.indexOf(`\n${id} 0 obj`)).split("\nendobj", 1)[0];
  const linked = (from, key) => object(from.match(new RegExp(`/${key} (\\d+) 0 R`))[1]);
  const stream = from =>
    inflateSync(Buffer.from(from.slice(from.indexOf("stream\n") + 7), "latin1")).toString("latin1");

  function letters(font) {
    const table = new Map();
    const lines = stream(linked(font, "ToUnicode")).matchAll(/^<(\w+)>(?: <(\w+)>)? <(\w+)>$/gm);
    for (const [, first, last = first, code] of lines) {
      const [from, to, letter] = [first, last, code].map(hex => parseInt(hex, 16));
      for (let at = from; at <= to; at++) table.set(at, String.fromCharCode(letter + at - from));
    }
    return table;
  }

  return [...pdf.matchAll(/\n(\d+) 0 obj\n<<\/Type \/Page\n/g)].map(([, id]) => {
    const page = object(id);
    let text = "", table;
    const steps = stream(linked(page, "Contents")).matchAll(/\/(F\d+) [\d.]+ Tf|<(\w+)> Tj/g);
    for (const [, font, glyphs] of steps) {
      if (font) table = letters(linked(page, font));
      else text += glyphs.replace(/.{2,4}/g, glyph => table.get(parseInt(glyph, 16)));
    }
    return text.replace(/\s/g, "");
  });
}

const piecesOn = page => page.match(/mMeasured|mNeedsmeasuring/g)?.length ?? 0;
const marksOn = page => page.match(/\.(Notset|Set|Provisional|Awaitsitsnail)/g)?.length ?? 0;
const hasPlan = page => page.includes("WestSands");
const total = counts => counts.reduce((sum, count) => sum + count);

async function openSheet(...clicks) {
  const tab = await openTab();
  for (const label of [...clicks, "Measurement sheet"]) await tab.click(label);
  await tab.until(`!!document.querySelector(".pieces tbody tr")`);
  await tab.until("document.getAnimations().length == 0");
  return tab;
}

// The plan is on the first page, every other has a mark or a piece on it, and none of those is left
// off. Returns the text of each page.
async function checkPrintout(tab, pieces, marks, options = {}) {
  const pages = await tab.print(options);
  const counts = pages.map(page => `${marksOn(page)} marks and ${piecesOn(page)} pieces`);
  const report = `with ${JSON.stringify(options)}, the pages had ${counts.join("; ")}`;
  assert.deepEqual(pages.map(hasPlan), pages.map((_, at) => at == 0), report);
  assert.ok(pages.slice(1).every(page => marksOn(page) + piecesOn(page) > 0), report);
  assert.deepEqual([total(pages.map(piecesOn)), total(pages.map(marksOn))], [pieces, marks], report);
  return pages;
}

try {
  const first = await openSheet();
  const long = await openSheet("Half", "Esplanade 4 Miler");
  const short = await openSheet("Mile");
  for (const landscape of [false, true]) {
    await checkPrintout(first, 18, 4, { landscape });
    await checkPrintout(long, 75, 21, { landscape });
    await checkPrintout(short, 6, 1, { landscape });
  }

  const pages = await checkPrintout(first, 18, 4);
  assert.deepEqual(pages.map(piecesOn), [0, 18], "a 5K's pieces aren't all on its second page");
  for (const words of ["5,000.00 m is an estimate", "The Pier, 5.93 m", "Marks' riding: 403.41 m"]) {
    assert.ok(pages[0].includes(words.replaceAll(" ", "")), `the first page lacks ${words}`);
  }

  // The longest race has far more pieces and marks than the tables draw on the screen.
  const longest = await openSheet("Both");
  await longest.setDistance(100);
  await longest.until(`document.querySelector(".course-sheet h2").textContent.includes("100,000")`);
  await checkPrintout(longest, 360, 161);

  // Space below the table would spill onto a page of its own just when the last piece only just
  // fits. So the foot of the page is moved up, a little at a time, until that piece no longer does.
  let marginBottom = 0;
  while ((await checkPrintout(short, 6, 1, { marginBottom })).length == 1) marginBottom += 0.1;
  assert.ok(marginBottom > 0, "the sheet never fitted on one page");

  // Between them, these have the longest names, the longest directions and the longest distance.
  const others = ["Heron Park 5K", "Riverside 5K", "Beacon Hill 8K", "Old Town Circuit"];
  for (const tab of [first, long, longest]) assert.deepEqual(await tab.crampedCells(), []);
  for (const name of others) assert.deepEqual(await (await openSheet(name)).crampedCells(), []);
} finally {
  await send("Browser.close").catch(() => {});
  await exited;
  server.close();
  rmSync(profile, { recursive: true, force: true, maxRetries: 5 });
}

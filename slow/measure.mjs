#!/usr/bin/env node
// Measures the README's figures on the built site, in Chromium, and fails if one is over its limit.
// Run it from the project's top, after `stet build`:
//
//     slow/measure.mjs alone | named | busy | hour | islands | hidden
//
// The page has no GPU here, since one in software would take far longer than all that's measured.
import { spawn } from "node:child_process";
import fs from "node:fs";
import http from "node:http";
import os from "node:os";
import path from "node:path";
import { lesson } from "./lessons.mjs";

const which = process.argv[2];
const folder = fs.mkdtempSync(path.join(os.tmpdir(), "lessons-"));
const sizes = { alone: [10_000, 0], named: [10_000, 0, 48], busy: [10_000, 300], hour: [144_000, 600], islands: [7200, 0], hidden: [10_000, 0] };
const file = `${folder}/${which}.lesson`;
fs.writeFileSync(file, lesson(...sizes[which]));

const types = { ".html": "text/html", ".js": "text/javascript", ".css": "text/css", ".wasm": "application/wasm" };
const server = http.createServer((request, response) => {
  const asked = path.join("site/tmp/site", request.url === "/" ? "index.html" : request.url);
  if (!fs.existsSync(asked)) return response.writeHead(404).end();
  response.writeHead(200, { "content-type": types[path.extname(asked)] }).end(fs.readFileSync(asked));
});
await new Promise((listening) => server.listen(0, "127.0.0.1", listening));

const flags = ["--headless", "--disable-gpu", "--remote-debugging-pipe", `--user-data-dir=${folder}/profile`];
if (process.env.STET_NO_BROWSER_SANDBOX) flags.push("--no-sandbox");
const browser = spawn(process.env.CHROME_PATH ?? "chromium", flags, {
  stdio: ["ignore", "ignore", "ignore", "pipe", "pipe"],
});
process.on("exit", () => browser.kill());
setTimeout(() => process.exit(2), 40 * 60_000).unref();

const waiting = new Map();
let calls = 0, unread = "";
browser.stdio[4].on("data", (data) => {
  const messages = (unread + data).split("\0");
  unread = messages.pop();
  for (const { id, result, error } of messages.map(JSON.parse)) waiting.get(id)?.(result ?? error);
});
const call = (method, params, sessionId) => new Promise((answered) => {
  waiting.set(++calls, answered);
  browser.stdio[3].write(JSON.stringify({ id: calls, method, params, sessionId }) + "\0");
});

const { targetId } = await call("Target.createTarget", { url: `http://127.0.0.1:${server.address().port}/` });
const { sessionId } = await call("Target.attachToTarget", { targetId, flatten: true });
const run = async (expression) => (await call("Runtime.evaluate", { expression }, sessionId)).result;
const sleep = (ms) => new Promise((woken) => setTimeout(woken, ms));

// These return the seconds that they took.
async function until(condition) {
  const start = performance.now();
  while ((await run(`Boolean(${condition})`)).value !== true) await sleep(10);
  return (performance.now() - start) / 1000;
}

const showsYear = (year) => `document.querySelector(".year").textContent == "year ${year.toLocaleString("en")}"`;

async function chooseFile() {
  const { objectId } = await run(`document.querySelector("input[type=file]")`);
  await call("DOM.setFileInputFiles", { objectId, files: [file] }, sessionId);
}

async function open() {
  await chooseFile();
  await until(`document.querySelector("dialog")`);
  return until(`!document.querySelector("dialog, [aria-busy=true]")`);
}

async function goTo(year) {
  await run(`{
    const slider = document.querySelector("input[type=range]");
    slider.value = ${year};
    slider.dispatchEvent(new Event("input", { bubbles: true }));
  }`);
  return until(showsYear(year));
}

const click = (label) => run(`[...document.querySelectorAll("button")].find(b => b.textContent.trim() == "${label}").click()`);

// The most that the tab's process has ever held. That counts Chromium's own code, of about 120 MB.
async function megabytes() {
  const { processInfo } = await call("SystemInfo.getProcessInfo");
  const peaks = processInfo.filter(({ type }) => type === "renderer")
    .map(({ id }) => fs.readFileSync(`/proc/${id}/status`, "utf8").match(/VmHWM:\s*(\d+)/)[1] * 1024 / 1e6);
  return Math.round(Math.max(...peaks));
}

// Starts something, and at once spends this long in another tab.
async function lookAway(start, seconds) {
  await start();
  await call("Target.createTarget", { url: "about:blank" });
  await until("document.hidden");
  await sleep(seconds * 1000);
  await call("Target.activateTarget", { targetId });
}

let isLate = false;
async function report(what, condition) {
  const seconds = await until(`!document.querySelector("dialog") && ${condition}`);
  console.log(`${what} took ${seconds.toFixed(1)} s after coming back`);
  isLate ||= seconds > 2;
}

await until(showsYear(0));
console.log(`${which}: ${await megabytes()} MB at first`);
let slowest = 0;
if (which === "islands") {
  // An hour on Faster, spread over as many lessons as Undo can hold.
  for (let k = 0; k < 20; k++) await open();
} else if (which === "hidden") {
  const reload = () => call("Page.reload", {}, sessionId);
  await lookAway(chooseFile, 5);
  await click("Cancel");
  await report("Cancel", showsYear(0));

  const seconds = await open();
  console.log(`opened in ${seconds.toFixed(0)} s in view, so it gets half as long again while hidden`);
  await click("Undo");
  await until(showsYear(0));
  for (const [what, start] of [["a file", chooseFile], ["a reload", reload]]) {
    await lookAway(start, seconds * 1.5);
    await report(what, showsYear(5_000_000));
  }
} else {
  const seconds = await open();
  const lines = (await run(`document.querySelector("ol .pin").textContent`)).value;
  console.log(`${fs.statSync(file).size} bytes and ${lines} lines, opened in ${seconds.toFixed(0)} s`);

  console.log(`${await megabytes()} MB so far`);

  // Each of these steps starts from the future, so none is helped by the one before.
  const times = [];
  for (let year = 4_999_500; year > 0; year -= 83_500) times.push(await goTo(year));
  slowest = Math.max(...times);
  console.log(`going to a year: ${(times.reduce((a, b) => a + b) / times.length).toFixed(2)} s on average, ${slowest.toFixed(2)} s at most`);

  // This fills Undo with copies of the whole lesson.
  await goTo(which === "hour" ? 72_000_000 : 5_000_000);
  for (let k = 0; k < 21; k++) await click("Tilt").then(() => sleep(500));
}

const peak = await megabytes();
console.log(`${peak} MB at most`);
await call("Browser.close");
await sleep(1000);
fs.rmSync(folder, { recursive: true, force: true });
process.exit(slowest < 2 && peak < 500 && !isLate ? 0 : 1);

#!/usr/bin/env node
// Issues a notice, kills the browser, and checks that the notice is still on file. A page test can
// only close a tab, which loses nothing.
import { spawn, spawnSync } from "node:child_process";
import { once } from "node:events";
import fs from "node:fs";
import http from "node:http";
import os from "node:os";
import path from "node:path";
import { setTimeout as sleep } from "node:timers/promises";

const { SITE, SKIP_FILE, CHROME, CHROME_PATH } = process.env;

const chromium = [CHROME, CHROME_PATH, "chromium", "chromium-browser", "google-chrome"]
  .find(name => name && spawnSync(name, ["--version"]).status === 0);
if (!chromium) {
  fs.writeFileSync(SKIP_FILE, "Chromium wasn't found.");
  process.exit(0);
}

const types = { ".html": "text/html", ".js": "text/javascript", ".css": "text/css" };
const server = http.createServer((request, response) => {
  const file = path.join(SITE, request.url === "/" ? "index.html" : path.normalize(request.url));
  if (!fs.existsSync(file)) return response.writeHead(404).end();
  response.writeHead(200, { "content-type": types[path.extname(file)] ?? "text/plain" });
  response.end(fs.readFileSync(file));
}).listen(0, "127.0.0.1");
await once(server, "listening");
const url = `http://127.0.0.1:${server.address().port}/`;

const profile = fs.mkdtempSync(path.join(os.tmpdir(), "crash-"));
let browser;

// The browser has a process group of its own, so this ends all of it at once.
function kill() {
  if (browser) process.kill(-browser.pid, "SIGKILL");
  browser = undefined;
}

process.on("exit", () => {
  kill();
  fs.rmSync(profile, { recursive: true, force: true, maxRetries: 10 });
});
setTimeout(() => { throw new Error("this took over two minutes"); }, 120_000);

// Starts the browser, and returns a function that waits until an expression is true of the page.
async function openPage() {
  browser = spawn(chromium, [
    "--headless", "--no-sandbox", "--disable-background-networking", "--remote-debugging-pipe",
    `--user-data-dir=${profile}`,
  ], { detached: true, stdio: ["ignore", "ignore", "ignore", "pipe", "pipe"] });

  const [, , , requests, replies] = browser.stdio;
  const waiting = [];
  let unread = "";
  for (const pipe of [requests, replies]) pipe.on("error", () => {});  // The kill breaks them.
  replies.setEncoding("utf8").on("data", text => {
    const messages = (unread + text).split("\0");
    unread = messages.pop();
    for (const { id, result } of messages.map(it => JSON.parse(it))) waiting[id]?.(result);
  });

  const send = (method, params, sessionId) => new Promise(resolve => {
    const id = waiting.push(resolve) - 1;
    requests.write(JSON.stringify({ id, method, params, sessionId }) + "\0");
  });

  const { targetId } = await send("Target.createTarget", { url: "about:blank" });
  const { sessionId } = await send("Target.attachToTarget", { targetId, flatten: true });
  await send("Page.navigate", { url }, sessionId);
  return async expression => {
    for (let tries = 0; tries < 150; tries++) {
      const reply = await send("Runtime.evaluate", { expression }, sessionId);
      if (reply?.result.value === true) return;
      await sleep(200);
    }

    throw new Error(`this never became true: ${expression}`);
  };
}

const find = text => `[...document.querySelectorAll("button, span")]
  .findLast(it => it.textContent.trim() == "${text}")`;

let until = await openPage();
for (const text of ["Withdraw this change", "Review the notice", "Issue the notice"]) {
  await until(`${find(text)}.click(), true`);
}

await until(`${find("Print")} != undefined`);

// That's about as long as it takes to print, and less than Chromium waits to write localStorage.
await sleep(3000);
const killed = once(browser, "close");
kill();
await killed;

until = await openPage();
await until(`document.querySelector("#on-file header b").textContent == "$1,553.14"`);
await until(`document.querySelectorAll("#on-file li").length == 4`);
process.exit(0);

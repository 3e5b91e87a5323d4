// Serves the built site, and drives Chromium on it, for the scripts beside this file.
import assert from "node:assert/strict";
import { spawn } from "node:child_process";
import { once } from "node:events";
import { existsSync, mkdtempSync, readFile, rmSync } from "node:fs";
import { createServer } from "node:http";
import { tmpdir } from "node:os";
import { delimiter, extname, join } from "node:path";
import { setTimeout as sleep } from "node:timers/promises";

const { CHROME, CHROME_PATH, PATH, SITE, STET_NO_BROWSER_SANDBOX } = process.env;
const folder = "/science-fair/";
const types = {
  ".css": "text/css",
  ".html": "text/html",
  ".js": "text/javascript",
  ".svg": "image/svg+xml",
};

const server = createServer((request, response) => {
  const { pathname } = new URL(request.url, "http://127.0.0.1");
  if (!pathname.startsWith(folder)) return response.writeHead(404).end();
  const name = pathname.slice(folder.length) || "index.html";
  readFile(join(SITE, name), (error, body) => {
    if (error) return response.writeHead(404).end();
    // With no-store, the browser's ordinary cache can't stand in for the service worker.
    response.setHeader("cache-control", "no-store");
    response.setHeader("content-type", types[extname(name)] ?? "text/plain").end(body);
  });
});

function findChromium() {
  const names = ["chrome-headless-shell", "chromium", "chromium-browser", "google-chrome"];
  const onPath = names.flatMap((name) => PATH.split(delimiter).map((place) => join(place, name)));
  return CHROME_PATH || CHROME || onPath.find(existsSync) || assert.fail("Chromium wasn't found");
}

// Returns a function that sends one DevTools command. On the pipes, each message ends with a zero.
function connect(browser) {
  const waiting = new Map();
  const ended = once(browser, "close").then(() => ({ error: { message: "Chromium ended" } }));
  let unread = "";
  browser.stdio[4].setEncoding("utf8").on("data", (text) => {
    const messages = (unread + text).split("\0");
    unread = messages.pop();
    for (const reply of messages.map((each) => JSON.parse(each))) waiting.get(reply.id)?.(reply);
  });

  return async (method, params, sessionId) => {
    const id = waiting.size + 1;
    const reply = new Promise((resolve) => waiting.set(id, resolve));
    browser.stdio[3].write(`${JSON.stringify({ id, method, params, sessionId })}\0`);
    const { error, result } = await Promise.race([reply, ended]);
    if (error) throw new Error(`${method}: ${error.message}`);
    return result;
  };
}

// Starts the browser, takes the steps on the page, and quits.
async function visit(url, profile, steps) {
  const flags = ["--headless", "--remote-debugging-pipe", `--user-data-dir=${profile}`];
  if (STET_NO_BROWSER_SANDBOX === "1") flags.push("--no-sandbox");
  const stdio = ["ignore", "ignore", "ignore", "pipe", "pipe"];
  const browser = spawn(findChromium(), flags, { stdio, timeout: 180_000 });
  const exited = once(browser, "exit");
  const send = connect(browser);
  try {
    const { targetId } = await send("Target.createTarget", { url: "about:blank" });
    const { sessionId } = await send("Target.attachToTarget", { targetId, flatten: true });
    const { errorText } = await send("Page.navigate", { url }, sessionId);
    assert(!errorText, `The page didn't open: ${errorText}`);
    await steps(pageIn((method, params) => send(method, params, sessionId)));
  } finally {
    await Promise.allSettled([send("Browser.close"), exited]);
  }
}

function pageIn(send) {
  async function until(expression, expected) {
    let value;
    for (const deadline = Date.now() + 30_000; Date.now() < deadline; await sleep(50)) {
      ({ value } = (await send("Runtime.evaluate", { expression, awaitPromise: true })).result);
      if (value === expected) return;
    }

    assert.fail(`${expression} gave ${value}, and not ${expected}`);
  }

  const find = (selector) => `document.querySelector(${JSON.stringify(selector)})`;
  return {
    until,
    shows: (selector, text) => until(`${find(selector)}?.textContent`, text),
    tap: (selector) => until(`${find(selector)}.click(), true`, true),
  };
}

// `visits` can open the site several times, in one browser profile, and take the server away.
export async function withSite(visits) {
  const profile = mkdtempSync(join(tmpdir(), "steady-scores-"));
  try {
    await once(server.listen(0, "127.0.0.1"), "listening");
    const url = `http://127.0.0.1:${server.address().port}${folder}`;
    await visits({
      visit: (steps) => visit(url, profile, steps),
      stopServer: () => once(server.close(), "close"),
    });
  } finally {
    server.close();
    rmSync(profile, { recursive: true, force: true, maxRetries: 10 });
  }
}

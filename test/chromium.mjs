// Serves the built site, and works a tab of Chromium for the scripts here.
import assert from "node:assert/strict";
import { spawn } from "node:child_process";
import { once } from "node:events";
import { mkdtemp, readFile, rm } from "node:fs/promises";
import { createServer } from "node:http";
import { tmpdir } from "node:os";
import { extname, join } from "node:path";

const types = { ".html": "text/html", ".css": "text/css", ".js": "text/javascript" };
const server = createServer(async (request, response) => {
  const path = request.url === "/" ? "/index.html" : new URL(request.url, "http://site").pathname;
  const body = await readFile(join(process.env.SITE, path)).catch(() => null);
  response.writeHead(body ? 200 : 404, { "content-type": types[extname(path)] ?? "text/plain" });
  response.end(body);
}).listen(0, "127.0.0.1");
await once(server, "listening");

export const address = `http://127.0.0.1:${server.address().port}/`;

const waiting = new Map();
let chromium, closed, sessionId, lastId = 0, unread = "";

// Starts Chromium with these flags, and takes the steps in a blank tab. A script calls this once.
export async function withTab(flags, steps) {
  // Root can't have Chromium's sandbox.
  const profile = await mkdtemp(join(tmpdir(), "lawn-"));
  chromium = spawn(
    process.env.CHROME_PATH ?? "chromium",
    ["--headless", "--remote-debugging-pipe", `--user-data-dir=${profile}`, ...flags]
      .concat(process.getuid() === 0 ? ["--no-sandbox"] : []),
    { stdio: ["ignore", "ignore", "ignore", "pipe", "pipe"], timeout: 480_000 },
  );
  closed = once(chromium, "close");

  chromium.stdio[4].setEncoding("utf8").on("data", text => {
    const messages = (unread + text).split("\0");
    unread = messages.pop();
    for (const message of messages.map(JSON.parse)) waiting.get(message.id)?.(message);
  });

  try {
    const { targetId } = await send("Target.createTarget", { url: "about:blank" });
    ({ sessionId } = await send("Target.attachToTarget", { targetId, flatten: true }));
    await send("Page.enable");
    await steps();
  } finally {
    chromium.kill();
    await closed;
    server.close();
    await rm(profile, { recursive: true, force: true, maxRetries: 5 });
  }
}

export async function send(method, params = {}) {
  const id = ++lastId;
  chromium.stdio[3].write(JSON.stringify({ id, method, params, sessionId }) + "\0");
  const reply = await Promise.race([new Promise(resolve => waiting.set(id, resolve)), closed]);
  assert(reply.result, `${method} failed: ${JSON.stringify(reply)}`);
  return reply.result;
}

export async function inPage(work, ...values) {
  const expression = `(${work})(...${JSON.stringify(values)})`;
  const reply = await send("Runtime.evaluate", { expression, awaitPromise: true, returnByValue: true });
  assert(!reply.exceptionDetails, reply.exceptionDetails?.exception?.description);
  return reply.result.value;
}

export const click = label => inPage(label => document.querySelector(`[aria-label="${label}"]`).click(), label);

// Opens a built site in headless Chromium, through the DevTools pipe. person.mjs then uses the page.
import { spawn } from "node:child_process";
import { once } from "node:events";
import { mkdtemp, readFile, rm } from "node:fs/promises";
import { createServer } from "node:http";
import { tmpdir } from "node:os";
import { extname, join } from "node:path";

const contentTypes = { ".html": "text/html", ".js": "text/javascript", ".svg": "image/svg+xml" };

async function serve(site) {
  const server = createServer(async (request, response) => {
    const path = join(site, request.url === "/" ? "index.html" : request.url);
    const body = await readFile(path).catch(() => null);
    const type = contentTypes[extname(path)] ?? "application/octet-stream";
    response.writeHead(body ? 200 : 404, { "content-type": type }).end(body);
  });
  await once(server.listen(0, "127.0.0.1"), "listening");
  return server;
}

function connect(browser) {
  const waiting = [];
  let unread = "";
  browser.stdio[4].setEncoding("utf8").on("data", (chunk) => {
    const messages = (unread + chunk).split("\0");
    unread = messages.pop();
    for (const message of messages.map((text) => JSON.parse(text))) waiting[message.id]?.(message);
  });
  return async (method, params, sessionId) => {
    browser.stdio[3].write(JSON.stringify({ id: waiting.length, method, params, sessionId }) + "\0");
    const { result, error } = await new Promise((resolve) => waiting.push(resolve));
    if (error || result.exceptionDetails) throw new Error(JSON.stringify(error ?? result));
    return result;
  };
}

// Calls each `use` with a function that sends a DevTools command to the open page, and one that
// kills the browser. Each has a run of Chromium to itself, and they share what it has saved.
export async function withPage(site, ...uses) {
  const server = await serve(site);
  const profile = await mkdtemp(join(tmpdir(), "paper-crane-"));
  try {
    for (const use of uses) await visit(`http://127.0.0.1:${server.address().port}/`, profile, use);
  } finally {
    server.close();
    await rm(profile, { recursive: true, force: true, maxRetries: 5 });
  }
}

async function visit(url, profile, use) {
  const flags = ["--headless", "--remote-debugging-pipe", `--user-data-dir=${profile}`];
  if (process.getuid?.() === 0) flags.push("--no-sandbox"); // Chromium has no sandbox for root.
  const browser = spawn(process.env.CHROME_PATH || "chromium", flags, {
    stdio: ["ignore", "ignore", "ignore", "pipe", "pipe"],
    timeout: 120_000,
    detached: true, // Its processes get a group of their own, so that they can be killed together.
  });
  const ended = once(browser, "exit");
  const send = connect(browser);
  let isKilled = false;
  try {
    const { targetId } = await send("Target.createTarget", { url: "about:blank" });
    const { sessionId } = await send("Target.attachToTarget", { targetId, flatten: true });
    const page = (method, params) => send(method, params, sessionId);
    await page("Page.navigate", { url });
    await use(page, () => (isKilled = process.kill(-browser.pid, "SIGKILL")));
  } finally {
    if (!isKilled) send("Browser.close");
    await ended;
  }
}

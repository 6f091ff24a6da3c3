// Opens the built site in Chromium, and runs functions in its page.
import { spawn } from "node:child_process";
import { once } from "node:events";
import { mkdtemp, readFile, rm } from "node:fs/promises";
import { createServer } from "node:http";
import { tmpdir } from "node:os";
import { extname, join } from "node:path";

const timeLimitMs = 600_000;
const contentTypes = {
  ".html": "text/html",
  ".css": "text/css",
  ".js": "text/javascript",
  ".mjs": "text/javascript",
  ".svg": "image/svg+xml",
};

export const linkTo = (song) => `#${Buffer.from(JSON.stringify(song)).toString("base64url")}`;

async function serve(folder) {
  const server = createServer(async (request, response) => {
    const { pathname } = new URL(request.url, "http://127.0.0.1");
    const file = join(folder, pathname === "/" ? "index.html" : pathname);
    const body = await readFile(file).catch(() => null);
    const type = contentTypes[extname(file)] ?? "application/octet-stream";
    response.writeHead(body ? 200 : 404, { "content-type": type }).end(body);
  });
  await once(server.listen(0, "127.0.0.1"), "listening");
  return server;
}

function launch(profile) {
  const flags = [
    "--headless",
    "--remote-debugging-pipe",
    "--disable-background-networking",
    "--autoplay-policy=no-user-gesture-required",
    `--user-data-dir=${profile}`,
  ];
  // Root can't have Chromium's own sandbox. Only this site is ever loaded.
  if (process.getuid?.() === 0) flags.push("--no-sandbox");
  const stdio = ["ignore", "ignore", "ignore", "pipe", "pipe"];
  return spawn(process.env.CHROME_PATH ?? "chromium", flags, { stdio, timeout: timeLimitMs });
}

// Returns a function that sends one command of the DevTools protocol, and waits for its result.
function connect(chromium) {
  const waiting = [];
  let unread = "";
  chromium.stdio[4].setEncoding("utf8").on("data", (text) => {
    const messages = (unread + text).split("\0");
    unread = messages.pop();
    for (const { id, result, error } of messages.map((message) => JSON.parse(message))) {
      if (error) waiting[id].reject(new Error(error.message));
      else waiting[id]?.resolve(result);
    }
  });
  chromium.on("exit", () => waiting.forEach((call) => call.reject(new Error("Chromium stopped"))));
  return (method, params, sessionId) =>
    new Promise((resolve, reject) => {
      const id = waiting.push({ resolve, reject }) - 1;
      chromium.stdio[3].write(`${JSON.stringify({ id, method, params, sessionId })}\0`);
    });
}

// Opens a tab, calls `action(argument)` there, and returns its result. `setUp` has commands of the
// DevTools protocol to send first, each with its parameters. An action reaches the page as text, so
// `uses` has to list any other functions that it calls.
async function runInTab(send, url, action, argument, options = {}) {
  const { staysOpen = false, link = "", setUp = {}, uses = [] } = options;
  const { targetId } = await send("Target.createTarget", { url: "about:blank" });
  const { sessionId } = await send("Target.attachToTarget", { targetId, flatten: true });
  for (const [method, params] of Object.entries(setUp)) await send(method, params, sessionId);
  await send("Page.navigate", { url: url + link }, sessionId);
  const expression = `{ ${uses.join("\n")}; (${action})(${JSON.stringify(argument)}) }`;
  const { result, exceptionDetails } = await send(
    "Runtime.evaluate",
    { expression, awaitPromise: true, returnByValue: true },
    sessionId,
  );
  if (!staysOpen) await send("Target.closeTarget", { targetId });
  if (exceptionDetails) throw new Error(result.description);
  return result.value;
}

function start(profile) {
  const chromium = launch(profile);
  const stopped = once(chromium, "exit");
  async function stop(signal) {
    chromium.kill(signal);
    await stopped;
  }
  return { send: connect(chromium), stop };
}

// `steps` gets two functions. One runs an action in a new tab, and the other kills the browser and
// starts it again.
export async function withSite(folder, steps) {
  const server = await serve(folder);
  const url = `http://127.0.0.1:${server.address().port}/`;
  const profile = await mkdtemp(join(tmpdir(), "melody-"));
  let browser = start(profile);
  async function crash() {
    await browser.stop("SIGKILL");
    browser = start(profile);
  }
  try {
    await steps((...call) => runInTab(browser.send, url, ...call), crash);
  } finally {
    await browser.stop("SIGTERM");
    server.close();
    await rm(profile, { recursive: true, force: true, maxRetries: 10 });
  }
}

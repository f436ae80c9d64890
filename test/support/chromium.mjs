// Serves the built site on the loopback address, and drives it in Chromium by its debugging pipe.
// It's for what Stet's own test tabs can't set up.
import { spawn } from "node:child_process";
import { once } from "node:events";
import { mkdtemp, readFile, rm } from "node:fs/promises";
import { createServer } from "node:http";
import { tmpdir } from "node:os";
import { extname, join } from "node:path";

const types = { ".html": "text/html", ".js": "text/javascript", ".css": "text/css" };

async function serve(folder) {
  const server = createServer(async (request, response) => {
    const path = new URL(request.url, "http://site").pathname.replace(/\/$/, "/index.html");
    const body = await readFile(join(folder, path)).catch(() => null);
    response.writeHead(body ? 200 : 404, { "content-type": types[extname(path)] ?? "text/plain" });
    response.end(body);
  });
  await once(server.listen(0, "127.0.0.1"), "listening");
  return server;
}

// Returns a function that sends Chromium a command, and waits for its result.
function connect(chromium) {
  const waiting = new Map();
  let unread = "", lastId = 0;
  chromium.stdio[4].setEncoding("utf8").on("data", text => {
    const messages = (unread + text).split("\0");
    unread = messages.pop();
    for (const message of messages.map(JSON.parse)) waiting.get(message.id)?.(message);
  });

  return (method, params = {}, sessionId) => new Promise((resolve, reject) => {
    waiting.set(++lastId, ({ error, result }) =>
      error ? reject(new Error(`${method}: ${error.message}`)) : resolve(result));
    chromium.stdio[3].write(JSON.stringify({ id: lastId, method, params, sessionId }) + "\0");
  });
}

// A blank tab with storage of its own. `run` calls a function in its page, and returns the result.
async function openTab(command, url) {
  const { browserContextId } = await command("Target.createBrowserContext");
  const { targetId } = await command("Target.createTarget", { url: "about:blank", browserContextId });
  const { sessionId } = await command("Target.attachToTarget", { targetId, flatten: true });
  const send = (method, params) => command(method, params, sessionId);
  const call = (code, args) => `(${code})(...${JSON.stringify(args)})`;
  await send("Page.enable");

  async function run(code, ...args) {
    const { result, exceptionDetails } = await send("Runtime.evaluate", {
      expression: call(code, args), awaitPromise: true, returnByValue: true,
    });
    if (exceptionDetails) throw new Error(exceptionDetails.exception.description);
    return result.value;
  }

  // Runs `prepare` before the page's own script, and waits for the big button.
  async function visit(prepare, ...args) {
    await send("Page.addScriptToEvaluateOnNewDocument", { source: call(prepare, args) });
    await send("Page.navigate", { url });
    await run(async () => {
      while (!document.querySelector("#pad")) await new Promise(done => setTimeout(done, 20));
    });
  }

  return { send, run, visit, close: () => command("Target.closeTarget", { targetId }) };
}

// Calls `use` with a function that opens a tab, and stops everything after it or after five minutes.
export async function withChromium(use) {
  const server = await serve(process.env.SITE);
  const profile = await mkdtemp(join(tmpdir(), "chromium-"));
  const chromium = spawn(
    process.env.CHROME_PATH ?? process.env.CHROME ?? "chromium",
    ["--headless", "--no-sandbox", "--remote-debugging-pipe", `--user-data-dir=${profile}`],
    { stdio: ["ignore", "ignore", "ignore", "pipe", "pipe"], timeout: 300_000 },
  );
  const exit = once(chromium, "exit");
  const command = connect(chromium);
  try {
    await Promise.race([
      use(() => openTab(command, `http://127.0.0.1:${server.address().port}/`)),
      exit.then(() => Promise.reject(new Error("Chromium stopped early"))),
    ]);
  } finally {
    chromium.kill();
    await exit;
    server.close();
    await rm(profile, { recursive: true, force: true, maxRetries: 10 });
  }
}

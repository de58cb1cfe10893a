// Opens the built site in Chromium, for what a Stet test's tab can't be asked to do.
import { spawn } from "node:child_process";
import { once } from "node:events";
import fs from "node:fs";
import http from "node:http";
import os from "node:os";
import path from "node:path";

const types = { ".html": "text/html", ".js": "text/javascript", ".css": "text/css" };

async function serve(site) {
  const server = http.createServer((request, response) => {
    const file = path.join(site, request.url === "/" ? "index.html" : request.url);
    if (!fs.existsSync(file)) return response.writeHead(404).end();
    response.writeHead(200, { "content-type": types[path.extname(file)] ?? "text/plain" });
    response.end(fs.readFileSync(file));
  });
  await once(server.listen(0, "127.0.0.1"), "listening");
  return server;
}

// Returns a function that sends a command of the DevTools protocol, and waits for its answer.
function connect(browser) {
  const waiting = new Map();
  let count = 0, unread = "";
  browser.stdio[4].setEncoding("utf8").on("data", (text) => {
    const messages = (unread + text).split("\0");
    unread = messages.pop();
    for (const message of messages.map((json) => JSON.parse(json))) waiting.get(message.id)?.(message);
  });

  return (method, params = {}, sessionId) => new Promise((resolve, reject) => {
    waiting.set(++count, ({ result, error }) => error ? reject(new Error(error.message)) : resolve(result));
    browser.stdio[3].write(JSON.stringify({ id: count, method, params, sessionId }) + "\0");
  });
}

// Without WebGPU no time passes, so she stays on step 1, and the picture is never measured.
const withoutGpu = "delete Navigator.prototype.gpu";

// A GPU that's drawn in software is slow, so this one is handed no work.
const withIdleGpu = "GPUQueue.prototype.submit = () => {}";

// Calls `use` with a tab on the page.
export async function withPage({ width, height, media = {}, hasGpu = false }, use) {
  const server = await serve(process.env.SITE);
  const profile = fs.mkdtempSync(path.join(os.tmpdir(), "pea-soup-"));
  const flags = ["--headless", "--remote-debugging-pipe", `--user-data-dir=${profile}`];
  if (process.getuid?.() === 0) flags.push("--no-sandbox"); // Root can't have one.
  if (hasGpu) flags.push("--enable-unsafe-webgpu", "--use-webgpu-adapter=swiftshader");

  // A headless browser otherwise says that it has no mouse.
  flags.push("--blink-settings=primaryHoverType=2,availableHoverTypes=2");
  const browser = spawn(process.env.CHROME_PATH ?? "chromium", flags, {
    stdio: ["ignore", "ignore", "ignore", "pipe", "pipe"],
  });
  const exited = once(browser, "exit");
  const command = connect(browser);

  try {
    const { targetId } = await command("Target.createTarget", { url: "about:blank" });
    const { sessionId } = await command("Target.attachToTarget", { targetId, flatten: true });
    const send = (method, params) => command(method, params, sessionId);

    // Runs a function in the page, and gives its result.
    const run = async (code, ...args) => {
      const expression = `(${code})(...${JSON.stringify(args)})`;
      const answer = await send("Runtime.evaluate", { expression, awaitPromise: true, returnByValue: true });
      if (answer.exceptionDetails) throw new Error(answer.result.description);
      return answer.result.value;
    };

    const until = async (condition) => {
      while (!await run(condition)) await new Promise((resolve) => setTimeout(resolve, 50));
    };

    const press = async (key) => {
      for (const type of ["keyDown", "keyUp"]) await send("Input.dispatchKeyEvent", { type, key });
    };

    await send("Page.enable");
    await send("Page.addScriptToEvaluateOnNewDocument", { source: hasGpu ? withIdleGpu : withoutGpu });
    await send("Emulation.setDeviceMetricsOverride", { width, height, deviceScaleFactor: 3, mobile: false });
    await send("Emulation.setEmulatedMedia", {
      features: Object.entries(media).map(([name, value]) => ({ name, value })),
    });
    await send("Page.navigate", { url: `http://127.0.0.1:${server.address().port}/` });
    await until(() => document.querySelector(".step") !== null);
    await use({ send, run, until, press });
  } finally {
    command("Browser.close");
    await exited;
    server.close();
    fs.rmSync(profile, { recursive: true, force: true, maxRetries: 10 });
  }
}

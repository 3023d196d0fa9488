// Serves the built site, and opens it in Chromium so that a script can look at it.
import assert from "node:assert/strict";
import { spawn } from "node:child_process";
import { once } from "node:events";
import { mkdtemp, readFile, rm } from "node:fs/promises";
import { createServer } from "node:http";
import { tmpdir } from "node:os";
import { extname, join } from "node:path";
import { setTimeout as sleep } from "node:timers/promises";

const contentTypes = {
  ".html": "text/html",
  ".css": "text/css",
  ".js": "text/javascript",
  ".svg": "image/svg+xml",
};

async function serveSite() {
  const server = createServer(async (request, response) => {
    const path = new URL(request.url, "http://127.0.0.1").pathname.replace(/\/$/, "/index.html");
    const body = await readFile(join(process.env.SITE, path)).catch(() => null);
    response.writeHead(body ? 200 : 404, { "content-type": contentTypes[extname(path)] ?? "" });
    response.end(body);
  });
  await once(server.listen(0, "127.0.0.1"), "listening");
  return server;
}

// Gives a function that sends a DevTools command. Each message on the pipes ends with a zero byte.
function connect(chromium) {
  const waiting = new Map();
  let unread = "";
  let lastId = 0;
  chromium.stdio[4].setEncoding("utf8").on("data", (chunk) => {
    const messages = (unread + chunk).split("\0");
    unread = messages.pop();
    for (const reply of messages.map((text) => JSON.parse(text))) waiting.get(reply.id)?.(reply);
  });

  return (method, params = {}, sessionId) =>
    new Promise((resolve, reject) => {
      const id = ++lastId;
      waiting.set(id, ({ result, error }) =>
        error ? reject(new Error(`${method}: ${error.message}`)) : resolve(result),
      );
      chromium.stdio[3].write(JSON.stringify({ id, method, params, sessionId }) + "\0");
    });
}

// Runs in the page, which already has a PNG decoder.
async function decodePng(base64) {
  const png = Uint8Array.from(atob(base64), (letter) => letter.charCodeAt(0));
  const bitmap = await createImageBitmap(new Blob([png]));
  const pen = new OffscreenCanvas(bitmap.width, bitmap.height).getContext("2d");
  pen.drawImage(bitmap, 0, 0);
  const { data, width } = pen.getImageData(0, 0, bitmap.width, bitmap.height);
  let text = "";
  for (let at = 0; at < data.length; at += 4096) {
    text += String.fromCharCode(...data.subarray(at, at + 4096));
  }

  return { width, rgba: btoa(text) };
}

class Page {
  constructor(send, address) {
    this.send = send;
    this.address = address;
  }

  // Calls a function in the page. Its arguments and its result have to be JSON.
  async run(code, ...args) {
    const expression = `(${code})(...${JSON.stringify(args)})`;
    const options = { awaitPromise: true, returnByValue: true };
    const reply = await this.send("Runtime.evaluate", { expression, ...options });
    if (reply.exceptionDetails) throw new Error(reply.exceptionDetails.exception.description);
    return reply.result.value;
  }

  async until(condition, ...args) {
    const deadline = Date.now() + 30_000;
    while (!(await this.run(condition, ...args))) {
      if (Date.now() > deadline) throw new Error(`never true of [${args}]: ${condition}`);
      await sleep(50);
    }
  }

  async load() {
    await this.run(() => (window.isOldPage = true));
    await this.send("Page.navigate", { url: this.address });
    await this.until(() => !window.isOldPage && !!document.querySelector("h1"));
  }

  async resize(width, height) {
    const window = { width, height, deviceScaleFactor: 1, mobile: false };
    await this.send("Emulation.setDeviceMetricsOverride", window);
  }

  // Sets what media queries see, as in `{ "forced-colors": "active" }`.
  async setMedia(values) {
    const features = Object.entries(values).map(([name, value]) => ({ name, value }));
    await this.send("Emulation.setEmulatedMedia", { features });
  }

  // Waits until the page takes moves, and chooses or presses whatever has this label.
  async click(label) {
    await this.until((text) => {
      const controls = [...document.querySelectorAll("label, button:not([aria-disabled=true])")];
      const control = controls.find((it) => it.textContent.trim() === text);
      control?.click();
      return !!control;
    }, label);
  }

  // What the window shows. `colorAt` gives a pixel's red, green and blue.
  async picture() {
    const { data } = await this.send("Page.captureScreenshot", { optimizeForSpeed: true });
    const { width, rgba } = await this.run(decodePng, data);
    const bytes = Buffer.from(rgba, "base64");
    const colorAt = (x, y) => {
      const at = 4 * (Math.floor(y) * width + Math.floor(x));
      return [bytes[at], bytes[at + 1], bytes[at + 2]];
    };
    return { colorAt };
  }
}

export async function withPage(use) {
  const server = await serveSite();
  const profile = await mkdtemp(join(tmpdir(), "dog-pixels-"));

  // It only loads this site, and its sandbox can't start in a container.
  const flags = ["--headless", "--no-sandbox", "--remote-debugging-pipe"];
  const program = process.env.CHROME_PATH || process.env.CHROME || "chromium";
  const chromium = spawn(program, [...flags, `--user-data-dir=${profile}`], {
    stdio: ["ignore", "ignore", "ignore", "pipe", "pipe"],
  });
  const exited = once(chromium, "exit");
  const send = connect(chromium);
  try {
    const { targetId } = await send("Target.createTarget", { url: "about:blank" });
    const { sessionId } = await send("Target.attachToTarget", { targetId, flatten: true });
    const address = `http://127.0.0.1:${server.address().port}/`;
    const page = new Page((method, params) => send(method, params, sessionId), address);
    await page.resize(1280, 800);
    await page.load();
    await use(page);
  } finally {
    send("Browser.close");
    await exited;
    server.close();
    await rm(profile, { recursive: true, force: true, maxRetries: 10 });
  }
}

export async function runChecks(checks) {
  // Chromium quits when its pipes close.
  setTimeout(() => assert.fail("Chromium stopped answering"), 240_000).unref();

  await withPage(async (page) => {
    for (const check of checks) {
      await check(page);
      console.log(`ok: ${check.name}`);
    }
  });
}

// Opens the built site in Chromium, for what a page test can't do: force colors, and read the
// pixels of anything but a canvas.
import { spawn } from "node:child_process";
import { once } from "node:events";
import { mkdtempSync, readFileSync, rmSync } from "node:fs";
import { createServer } from "node:http";
import { tmpdir } from "node:os";
import { join } from "node:path";
import { setTimeout as sleep } from "node:timers/promises";
import { inflateSync } from "node:zlib";

// The page gets a frame only when it's given one, so the game stands still for each picture.
function takeOverFrames() {
  const waiting = [];
  let now = 0;
  window.requestAnimationFrame = callback => waiting.push(callback);
  window.passHalfSecond = () => {
    now += 500;
    for (const callback of waiting.splice(0)) callback(now);
    return new Promise(resolve => setTimeout(resolve));
  };
}

export async function withTab(use) {
  const server = await serve(process.env.SITE);
  const profile = mkdtempSync(join(tmpdir(), "taste-of-home-"));
  const flags = ["--headless", "--remote-debugging-pipe", `--user-data-dir=${profile}`];
  if (process.env.STET_NO_BROWSER_SANDBOX === "1") flags.push("--no-sandbox");
  const program = process.env.CHROME_PATH ?? process.env.CHROME ?? "chromium";
  const browser = spawn(program, flags, { stdio: ["ignore", "ignore", "ignore", "pipe", "pipe"] });
  const closed = once(browser, "close");
  const send = connect(browser);
  try {
    const { targetId } = await send("Target.createTarget", { url: "about:blank" });
    const { sessionId } = await send("Target.attachToTarget", { targetId, flatten: true });
    const origin = `http://127.0.0.1:${server.address().port}`;
    const tab = new Tab(origin, (method, params) => send(method, params, sessionId));
    await tab.send("Page.enable");
    await tab.send("Page.addScriptToEvaluateOnNewDocument", { source: `(${takeOverFrames})()` });
    await use(tab);
  } finally {
    send("Browser.close");
    await closed;
    server.close();
    rmSync(profile, { recursive: true, maxRetries: 10 });
  }
}

async function serve(site) {
  const server = createServer((request, response) => {
    const path = new URL(request.url, "http://127.0.0.1").pathname;
    response.setHeader("content-type", path.endsWith(".js") ? "text/javascript" : "text/html");
    try {
      response.end(readFileSync(join(site, path === "/" ? "index.html" : path)));
    } catch {
      response.writeHead(404).end();
    }
  });
  await once(server.listen(0, "127.0.0.1"), "listening");
  return server;
}

// The DevTools protocol's messages are JSON, and each ends with a zero byte.
function connect(browser) {
  const replies = [];
  let unread = "";
  browser.stdio[4].setEncoding("utf8").on("data", text => {
    const messages = (unread + text).split("\0");
    unread = messages.pop();
    for (const message of messages.map(json => JSON.parse(json))) replies[message.id]?.(message);
  });
  return (method, params, sessionId) => new Promise((resolve, reject) => {
    const id = replies.length;
    replies.push(({ error, result }) => error ? reject(Error(error.message)) : resolve(result));
    browser.stdio[3].write(JSON.stringify({ id, method, params, sessionId }) + "\0");
  });
}

class Tab {
  constructor(origin, send) { Object.assign(this, { origin, send }); }

  // Calls a function in the page.
  async run(code, ...values) {
    const expression = `(${code})(...${JSON.stringify(values)})`;
    const { result, exceptionDetails } =
      await this.send("Runtime.evaluate", { expression, awaitPromise: true, returnByValue: true });
    if (exceptionDetails) throw Error(result.description);
    return result.value;
  }

  async visit(address) {
    await this.send("Page.navigate", { url: this.origin + address });
    await this.waitFor("The Taste of Home");
    await this.wait(1);
  }

  async resize(width, height) {
    const screen = { width, height, deviceScaleFactor: 1, mobile: false };
    await this.send("Emulation.setDeviceMetricsOverride", screen);
  }

  // A theme is "light" or "dark", or "none" for the page's own colors.
  async forceColors(theme) {
    const features = [
      { name: "forced-colors", value: theme === "none" ? "none" : "active" },
      { name: "prefers-color-scheme", value: theme === "dark" ? "dark" : "light" },
      { name: "prefers-reduced-motion", value: "reduce" },
    ];
    await this.send("Emulation.setEmulatedMedia", { features });
  }

  async wait(seconds) {
    for (let i = 0; i < 2 * seconds; i++) await this.run(() => passHalfSecond());
  }

  async waitFor(words) {
    for (let tries = 0; tries < 1000; tries++) {
      if (await this.run(words => document.body?.innerText.includes(words), words)) return;
      await this.run(() => window.passHalfSecond?.());
      await sleep(20);
    }
    throw Error(`The page never said "${words}".`);
  }

  async press(label) {
    await this.run(label => {
      const buttons = [...document.querySelectorAll("button")];
      buttons.find(button => (button.ariaLabel ?? button.innerText) === label).click();
    }, label);
  }

  async hover(selector) {
    const [box] = await this.boxes(selector);
    await this.send("Input.dispatchMouseEvent", { type: "mouseMoved", x: box.x + 5, y: box.y + 5 });
  }

  boxes(selector) {
    return this.run(selector => {
      return [...document.querySelectorAll(selector)].map(it => it.getBoundingClientRect().toJSON());
    }, selector);
  }

  // Returns a function that gives the luminance at a point of the window.
  async picture() {
    await this.run(() => document.getAnimations().forEach(animation => animation.finish()));
    const { data } = await this.send("Page.captureScreenshot", { optimizeForSpeed: true });
    return readPng(Buffer.from(data, "base64"));
  }
}

function readPng(png) {
  const depth = png[25] === 6 ? 4 : 3, stride = 1 + depth * png.readUInt32BE(16), parts = [];
  for (let at = 8; at < png.length; at += 12 + png.readUInt32BE(at)) {
    const isPixels = png.toString("latin1", at + 4, at + 8) === "IDAT";
    if (isPixels) parts.push(png.subarray(at + 8, at + 8 + png.readUInt32BE(at)));
  }

  // Each row's first byte says which neighbors its bytes are relative to.
  const bytes = inflateSync(Buffer.concat(parts));
  for (let row = 0; row < bytes.length; row += stride) {
    for (let at = row + 1; at < row + stride; at++) {
      const hasLeft = at > row + depth, up = row > 0 ? bytes[at - stride] : 0;
      const left = hasLeft ? bytes[at - depth] : 0;
      const corner = hasLeft && row > 0 ? bytes[at - stride - depth] : 0;
      bytes[at] += predict(bytes[row], left, up, corner);
    }
  }

  const linear = byte => byte <= 10 ? byte / 3295 : ((byte / 255 + 0.055) / 1.055) ** 2.4;
  return (x, y) => {
    const at = Math.floor(y) * stride + 1 + Math.floor(x) * depth;
    return 0.2126 * linear(bytes[at]) + 0.7152 * linear(bytes[at + 1]) + 0.0722 * linear(bytes[at + 2]);
  };
}

function predict(filter, left, up, corner) {
  switch (filter) {
    case 0: return 0;
    case 1: return left;
    case 2: return up;
    case 3: return (left + up) >> 1;
  }
  const error = byte => Math.abs(left + up - corner - byte);
  return [up, corner].reduce((best, byte) => error(byte) < error(best) ? byte : best, left);
}

// WCAG's ratio of two luminances, from 1 to 21. It asks for 3 of a shape, and 4.5 of text.
export function contrast(one, other) {
  return (Math.max(one, other) + 0.05) / (Math.min(one, other) + 0.05);
}

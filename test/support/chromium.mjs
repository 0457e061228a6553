// Drives the built page in Chromium, for what a Stet page test can't set up.
import { spawn } from "node:child_process";
import { once } from "node:events";
import { existsSync, mkdtempSync, readFileSync } from "node:fs";
import { rm } from "node:fs/promises";
import { createServer } from "node:http";
import { tmpdir } from "node:os";
import { join } from "node:path";
import { setTimeout as sleep } from "node:timers/promises";
import { inflateSync } from "node:zlib";

const pixelRatio = 2;

async function serve(site) {
  const server = createServer((request, response) => {
    const file = join(site, request.url === "/" ? "index.html" : request.url);
    if (!existsSync(file)) return response.writeHead(404).end();
    const type = file.endsWith(".js") ? "text/javascript" : "text/html";
    response.writeHead(200, { "content-type": type }).end(readFileSync(file));
  });
  await once(server.listen(0, "127.0.0.1"), "listening");
  return server;
}

// Returns a function that sends one command of the DevTools protocol to a new tab.
async function connect(browser) {
  const waiting = new Map();
  let unread = "", lastId = 0, sessionId;
  browser.stdio[4].setEncoding("utf8").on("data", text => {
    const messages = (unread + text).split("\0");
    unread = messages.pop();
    for (const message of messages.map(it => JSON.parse(it))) waiting.get(message.id)?.(message);
  });

  const send = (method, params = {}) => new Promise((resolve, reject) => {
    waiting.set(++lastId, ({ result, error }) => error ? reject(new Error(error.message)) : resolve(result));
    browser.stdio[3].write(JSON.stringify({ id: lastId, method, params, sessionId }) + "\0");
  });
  const { targetId } = await send("Target.createTarget", { url: "about:blank" });
  ({ sessionId } = await send("Target.attachToTarget", { targetId, flatten: true }));
  return send;
}

function tabOf(send, url) {
  // Runs a function in the page, so it can use only its arguments.
  async function run(code, ...args) {
    const expression = `(${code})(...${JSON.stringify(args)})`;
    const reply = await send("Runtime.evaluate", { expression, awaitPromise: true, returnByValue: true });
    if (reply.exceptionDetails) throw new Error(reply.exceptionDetails.exception.description);
    return reply.result.value;
  }

  async function visit() {
    await run(() => { window.isOldPage = true });
    await send("Page.navigate", { url });
    const isReady = () => !window.isOldPage && document.readyState === "complete" && !!document.querySelector("main");
    for (let tries = 0; !(await run(isReady).catch(() => false)); tries++) {
      if (tries === 600) throw new Error("the page didn't load");
      await sleep(50);
    }
  }

  const settle = () => run(async () => {
    for (let i = 0; i < 3; i++) await new Promise(requestAnimationFrame);
    for (const animation of document.getAnimations()) {
      if (animation.effect.getTiming().iterations < Infinity) animation.finish();
    }
  });

  return {
    run,

    async open({ width, height, media, storage }) {
      await send("Emulation.setDeviceMetricsOverride", { width, height, deviceScaleFactor: pixelRatio, mobile: false });
      const features = Object.entries(media).map(([name, value]) => ({ name, value }));
      await send("Emulation.setEmulatedMedia", { features });
      await visit();
      await run(entries => { Object.assign(localStorage, entries) }, storage);
      await visit();
    },

    async click(label) {
      await run(label => {
        const controls = [...document.querySelectorAll("button, input")];
        controls.find(it => (it.ariaLabel ?? it.textContent).trim() === label).click();
      }, label);
      await settle();
    },

    async type(label, text) {
      await run(label => document.querySelector(`[aria-label="${label}"]`).focus(), label);
      await send("Input.insertText", { text });
    },

    boxes: selector => run(
      selector => [...document.querySelectorAll(selector)].map(it => it.getBoundingClientRect().toJSON()),
      selector,
    ),

    async photograph() {
      await settle();
      const { data } = await send("Page.captureScreenshot", { optimizeForSpeed: true });
      return decode(Buffer.from(data, "base64"));
    },
  };
}

// Returns a function that gives the red, green and blue at a point of the window.
function decode(png) {
  const [width, height, channels] = [png.readUInt32BE(16), png.readUInt32BE(20), png[25] === 6 ? 4 : 3];
  const chunks = [];
  for (let at = 8; at < png.length; at += png.readUInt32BE(at) + 12) {
    if (png.toString("latin1", at + 4, at + 8) === "IDAT") chunks.push(png.subarray(at + 8, at + 8 + png.readUInt32BE(at)));
  }

  // Each row begins with a byte that says which of its neighbors each value is the difference from.
  const rows = inflateSync(Buffer.concat(chunks)), stride = width * channels + 1;
  for (let y = 0; y < height; y++) {
    for (let x = 1, at = y * stride + 1; x < stride; x++, at++) {
      const left = x > channels ? rows[at - channels] : 0, up = y > 0 ? rows[at - stride] : 0;
      const corner = x > channels && y > 0 ? rows[at - stride - channels] : 0;
      rows[at] += predict(rows[y * stride], left, up, corner);
    }
  }

  return (x, y) => {
    const at = Math.floor(y * pixelRatio) * stride + 1 + Math.floor(x * pixelRatio) * channels;
    return [rows[at], rows[at + 1], rows[at + 2]];
  };
}

function predict(filter, left, up, corner) {
  if (filter < 4) return filter === 3 ? (left + up) >> 1 : filter === 2 ? up : filter * left;
  const gap = value => Math.abs(left + up - corner - value);
  return [left, up, corner].reduce((best, value) => gap(value) < gap(best) ? value : best);
}

export async function withTab(work) {
  const server = await serve(process.env.SITE);
  const profile = mkdtempSync(join(tmpdir(), "chromium-"));
  const browser = spawn(
    process.env.CHROME_PATH ?? process.env.CHROME ?? "chromium",
    ["--headless", "--no-sandbox", "--hide-scrollbars", "--remote-debugging-pipe", `--user-data-dir=${profile}`],
    { stdio: ["ignore", "ignore", "ignore", "pipe", "pipe"], timeout: 300_000 },
  );
  const ended = once(browser, "close");
  try {
    const session = connect(browser).then(send => work(tabOf(send, `http://127.0.0.1:${server.address().port}/`)));
    await Promise.race([session, ended.then(() => { throw new Error("Chromium stopped") })]);
  } finally {
    // Killing it would leave its helpers writing to the profile.
    browser.stdio[3].end(JSON.stringify({ id: 0, method: "Browser.close" }) + "\0");
    await ended;
    server.close();
    await rm(profile, { recursive: true, force: true, maxRetries: 5 });
  }
}

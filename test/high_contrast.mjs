#!/usr/bin/env node
// Checks the built page in high-contrast themes, which a page test can't turn on.
import assert from "node:assert/strict";
import { spawn } from "node:child_process";
import { once } from "node:events";
import { mkdtemp, readFile, rm } from "node:fs/promises";
import { createServer } from "node:http";
import { tmpdir } from "node:os";
import { extname, join } from "node:path";
import { setTimeout as sleep } from "node:timers/promises";

const types = { ".html": "text/html", ".js": "text/javascript", ".svg": "image/svg+xml" };
const server = createServer(async (request, response) => {
  const file = join(process.env.SITE, request.url === "/" ? "index.html" : request.url);
  const body = await readFile(file).catch(() => null);
  response.writeHead(body ? 200 : 404, { "content-type": types[extname(file)] ?? "text/plain" });
  response.end(body);
}).listen(0, "127.0.0.1");
await once(server, "listening");

// It loads only the site that was just built, and Chromium's sandbox won't start for root.
const profile = await mkdtemp(join(tmpdir(), "high-contrast-"));
const chromium = spawn(
  process.env.CHROME_PATH ?? process.env.CHROME ?? "chromium",
  ["--headless", "--no-sandbox", "--remote-debugging-pipe", `--user-data-dir=${profile}`],
  { stdio: ["ignore", "ignore", "ignore", "pipe", "pipe"], timeout: 120_000 },
);
const exit = once(chromium, "exit");

// Chromium's DevTools protocol is JSON, with a zero byte after each message.
const waiting = [];
let unread = "";
let sessionId;
chromium.stdio[4].setEncoding("utf8").on("data", (text) => {
  const messages = (unread + text).split("\0");
  unread = messages.pop();
  for (const message of messages.map((it) => JSON.parse(it))) waiting[message.id - 1]?.(message);
});

async function send(method, params = {}) {
  const { result, error } = await Promise.race([
    exit.then(() => ({ error: "Chromium has gone" })),
    new Promise((resolve) => {
      const id = waiting.push(resolve);
      chromium.stdio[3].write(`${JSON.stringify({ id, method, params, sessionId })}\0`);
    }),
  ]);
  assert.ifError(error ?? result.exceptionDetails);
  return result;
}

async function inPage(code, argument) {
  const expression = `(${code})(${JSON.stringify(argument)})`;
  return (await send("Runtime.evaluate", { expression, returnByValue: true })).result.value;
}

async function waitFor(selector) {
  while (!(await inPage((it) => document.querySelector(it) !== null, selector))) await sleep(50);
}

async function click(selector) {
  await waitFor(selector);
  await inPage((it) => document.querySelector(it).click(), selector);
}

// This runs in the page. It gives the contrast of each button's ink and outline with their ground.
function measureButtons(selector) {
  for (const animation of document.getAnimations()) animation.finish();
  const pen = new OffscreenCanvas(1, 1).getContext("2d", { willReadFrequently: true });
  const luminance = (layers) => {
    pen.clearRect(0, 0, 1, 1);
    for (pen.fillStyle of layers) pen.fillRect(0, 0, 1, 1);
    const [red, green, blue] = [...pen.getImageData(0, 0, 1, 1).data].map((byte) =>
      byte <= 10 ? byte / 255 / 12.92 : ((byte / 255 + 0.055) / 1.055) ** 2.4,
    );
    return 0.2126 * red + 0.7152 * green + 0.0722 * blue;
  };
  const groundOf = (it) =>
    it ? [...groundOf(it.parentElement), getComputedStyle(it).backgroundColor] : [];
  const contrast = (color, ground) => {
    const both = [luminance([...ground, color]) + 0.05, luminance(ground) + 0.05];
    return Math.max(...both) / Math.min(...both);
  };

  return [...document.querySelectorAll(selector)].map((button) => {
    const style = getComputedStyle(button);
    const border = parseFloat(style.borderTopWidth) > 0 ? style.borderTopColor : "transparent";
    const inks = [button, ...button.querySelectorAll("svg, span, strong, small")];
    return {
      name: button.ariaLabel ?? button.textContent,
      ink: Math.min(...inks.map((it) => contrast(getComputedStyle(it).color, groundOf(it)))),
      outline: contrast(border, groundOf(button.parentElement)),
      icon: button.querySelector("svg")?.innerHTML,
    };
  });
}

const sound = '[aria-label="Sound"]';
const help = 'button[aria-label="How to play"]';

async function checkSound(theme) {
  const icons = new Set();
  for (const isOn of [true, false]) {
    await waitFor(`${sound}[aria-pressed="${isOn}"]`);
    const [own, beside] = await inPage(measureButtons, `${sound}, ${help}`);
    for (const part of ["ink", "outline"]) {
      const found = `${theme}, sound ${isOn ? "on" : "off"}: its ${part} has a contrast of`;
      assert(own[part] >= beside[part], `${found} ${own[part]}, beside ${beside[part]}`);
    }

    icons.add(own.icon);
    await click(sound);
  }

  assert.equal(icons.size, 2, "Sound looks the same on and off");
}

// These are WCAG's least contrasts for text, and for the edge of a control.
async function checkButtons(theme, selector) {
  await waitFor(selector);
  const faint = (await inPage(measureButtons, selector))
    .filter((button) => button.ink < 4.5 || button.outline < 3)
    .map((button) => button.name);
  assert.deepEqual(faint, [], `${theme}: these buttons are faint: ${faint.join(", ")}`);
}

async function checkEveryButton(theme) {
  await checkButtons(theme, "button");
  for (const opener of ['button[aria-label="All parcels"]', help]) {
    await click(opener);
    await checkButtons(theme, "dialog button");
    await click("dialog header button");
    await waitFor("main:not(:has(dialog))");
  }
}

try {
  const { targetId } = await send("Target.createTarget", { url: "about:blank" });
  ({ sessionId } = await send("Target.attachToTarget", { targetId, flatten: true }));
  await send("Page.navigate", { url: `http://127.0.0.1:${server.address().port}/` });

  // After a putt, Take back is enabled and there's a Replay.
  await click("#putt-button");
  await waitFor('[aria-label="Replay"]');
  await waitFor("#aim:enabled");
  for (const theme of ["light", "dark"]) {
    await send("Emulation.setEmulatedMedia", {
      features: [
        { name: "forced-colors", value: "active" },
        { name: "prefers-color-scheme", value: theme },
      ],
    });
    await checkEveryButton(theme);
    await checkSound(theme);
  }
} finally {
  chromium.kill();
  await exit;
  server.close();
  await rm(profile, { recursive: true, maxRetries: 10 });
}

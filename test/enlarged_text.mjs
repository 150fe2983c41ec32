#!/usr/bin/env node
// With the browser's font enlarged, each number and tag is at its own line, and can be read.
// A page test can't set the font, so this drives Chromium itself. site/src/edges.tests has the
// usual font.
import { spawn } from "node:child_process";
import { once } from "node:events";
import { mkdtempSync, readFileSync, rmSync } from "node:fs";
import { createServer } from "node:http";
import { tmpdir } from "node:os";
import { extname, join } from "node:path";

const fonts = [20, 24];
const widths = [320, 360, 390, 440, 600, 815, 816, 844, 1280, 1487, 1488];
const heights = [320, 390, 743, 744, 800];

// This runs in the page. It opens a run, and puts a wheel in.
async function openRun(run, weight, spot) {
  for (const target of ["#timetable", `#run-${run}`, `[aria-label="${weight} kg wheel"]`, `#space-${spot}`]) {
    while (!document.querySelector(target)) await new Promise(requestAnimationFrame);
    document.querySelector(target).click();
    await new Promise(requestAnimationFrame);
  }
}

// This runs in the page too, and says what's wrong.
function findFaults(font, width) {
  const boxes = selector => [...document.querySelectorAll(selector)].map(one => one.getBoundingClientRect());
  const overlap = (a, b) => a.left < b.right && b.left < a.right && a.top < b.bottom && b.top < a.bottom;
  const faults = [];
  const expect = (isSo, fault) => isSo || faults.push(fault);

  expect(getComputedStyle(document.documentElement).fontSize == `${font}px`, "the font isn't enlarged");
  scrollTo(0, 0);
  const [spaces, numbers, tags, marks] = [".space", ".positions span", ".tag", ".tag .mixed"].map(boxes);
  const covers = boxes(".tag .mixed, .seal, .positions span, #rack");
  const side = Math.sqrt(spaces.length);
  for (let line = 0; line < 2 * side; line++) {
    const name = `${line < side ? "row" : "column"} ${line % side + 1}`;
    const middle = box => (line < side ? box.top + box.bottom : box.left + box.right) / 2;
    const [own, tag, mark] = [spaces[line % side * (side + 1)], tags[line], marks[line]];
    expect(Math.abs(middle(numbers[line]) - middle(own)) < 1, `${name}'s number is out of line`);
    expect(Math.abs(middle(tag) - middle(own)) < 1, `${name}'s tag is out of line`);
    expect(
      tag.left <= mark.left && mark.right <= tag.right && tag.top <= mark.top && mark.bottom <= tag.bottom,
      `${name}'s mark spills out of its tag`,
    );
    expect(covers.filter(other => overlap(other, mark)).length == 1, `${name}'s mark isn't clear`);
    expect(mark.height >= 1.375 * font, `${name}'s mark isn't enlarged`);
  }

  expect(numbers.every(box => box.left >= 0), "a number is off the left");
  scrollTo(1000, 0);
  expect(boxes(".tag, .seal").every(box => box.right <= width), "a tag can't be scrolled to");
  return faults;
}

const types = { ".html": "text/html", ".css": "text/css", ".js": "text/javascript" };
const server = createServer((request, response) => {
  const file = join(process.env.SITE, request.url == "/" ? "index.html" : request.url);
  try {
    response.setHeader("content-type", types[extname(file)] ?? "image/svg+xml").end(readFileSync(file));
  } catch {
    response.writeHead(404).end();
  }
}).listen(0, "127.0.0.1");
await once(server, "listening");

// Chromium's sandbox won't start as root, and it opens only this site.
const profile = mkdtempSync(join(tmpdir(), "enlarged-text-"));
const chromium = spawn(
  process.env.CHROME_PATH || process.env.CHROME || "chromium",
  ["--headless", "--no-sandbox", "--hide-scrollbars", "--remote-debugging-pipe", `--user-data-dir=${profile}`],
  { stdio: ["ignore", "ignore", "ignore", "pipe", "pipe"], timeout: 240_000 },
);
chromium.on("close", () => {
  server.close();
  rmSync(profile, { recursive: true, force: true, maxRetries: 5 });
});

// Commands go one at a time, and each message ends with a zero byte.
let unread = "", hear, sessionId;
chromium.stdio[4].setEncoding("utf8").on("data", text => {
  const messages = (unread + text).split("\0");
  unread = messages.pop();
  for (const message of messages) hear(JSON.parse(message));
});

function send(method, params = {}, awaitedEvent) {
  chromium.stdio[3].write(JSON.stringify({ id: 1, method, params, sessionId }) + "\0");
  return new Promise((resolve, reject) => {
    let isAnswered = false, result;
    hear = message => {
      if (message.error || message.result?.exceptionDetails) reject(new Error(JSON.stringify(message)));
      if (message.id) [isAnswered, result] = [true, message.result];
      if (message.method == awaitedEvent) awaitedEvent = undefined;
      if (isAnswered && !awaitedEvent) resolve(result);
    };
  });
}

async function inPage(code, ...inputs) {
  const expression = `(${code})(${inputs})`;
  return (await send("Runtime.evaluate", { expression, awaitPromise: true, returnByValue: true })).result.value;
}

try {
  const { targetId } = await send("Target.createTarget", { url: "about:blank" });
  ({ sessionId } = await send("Target.attachToTarget", { targetId, flatten: true }));
  await send("Page.enable");
  await send("Page.navigate", { url: `http://127.0.0.1:${server.address().port}/` }, "Page.loadEventFired");
  for (const [run, weight, spot] of [[3, 3, 3], [7, 2, 8], [10, 6, 15], [12, 3, 24]]) {
    await inPage(openRun, run, weight, spot);
    for (const font of fonts) {
      await send("Page.setFontSizes", { fontSizes: { standard: font } });
      for (const width of widths) {
        for (const height of heights) {
          await send("Emulation.setDeviceMetricsOverride", { width, height, deviceScaleFactor: 1, mobile: false });
          for (const fault of await inPage(findFaults, font, width)) {
            console.log(`Run ${run} at ${width} × ${height} with a ${font} px font: ${fault}.`);
            process.exitCode = 1;
          }
        }
      }
    }
  }
} finally {
  sessionId = undefined;
  await send("Browser.close");
}

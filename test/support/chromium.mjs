// Serves the built site, and drives it in a real Chromium by the DevTools protocol. This is for what
// a page test can't do, such as killing the browser, or making a slow double click.
import { spawn } from "node:child_process";
import { once } from "node:events";
import { mkdtempSync, readFileSync, rmSync } from "node:fs";
import { createServer } from "node:http";
import { tmpdir } from "node:os";
import { extname, join } from "node:path";
import { setTimeout as sleep } from "node:timers/promises";

export { sleep };

const types = { ".html": "text/html", ".js": "text/javascript", ".css": "text/css" };
const server = createServer((request, response) => {
  const path = request.url.split("?")[0];
  const file = path === "/" ? "index.html" : path;
  response.setHeader("content-type", types[extname(file)] ?? "text/html");
  try {
    response.end(readFileSync(join(process.env.SITE, file)));
  } catch {
    response.end(`<p class="elsewhere">This is not the game.`);
  }
});
await once(server.listen(0, "127.0.0.1").unref(), "listening");
const { port } = server.address();

// The same server under another name, which the browser takes for another site.
export const otherSite = `http://localhost:${port}/elsewhere`;

const profiles = mkdtempSync(join(tmpdir(), "one-feeler-"));
const running = new Set();
process.on("exit", () => {
  for (const child of running) process.kill(-child.pid, "SIGKILL");
  rmSync(profiles, { recursive: true, force: true, maxRetries: 10 });
});
setTimeout(() => { throw new Error("the script has hung"); }, 240_000).unref();

// Browsers that are started with the same profile share what's on disk.
export function startBrowser(profile) {
  const flags = [
    "--headless", "--no-sandbox", "--no-first-run", "--disable-background-networking",
    "--remote-debugging-pipe", `--user-data-dir=${join(profiles, profile)}`,
  ];
  const child = spawn(process.env.CHROME_PATH ?? "chromium", flags, {
    stdio: ["ignore", "ignore", "ignore", "pipe", "pipe"],
    detached: true,
  });
  running.add(child);

  const waiting = new Map();
  let count = 0, unread = "";
  child.stdio[4].setEncoding("utf8").on("data", text => {
    const messages = (unread + text).split("\0");
    unread = messages.pop();
    for (const message of messages.map(it => JSON.parse(it))) waiting.get(message.id)?.(message);
  });

  async function send(method, params = {}, sessionId) {
    const id = ++count;
    child.stdio[3].write(JSON.stringify({ id, method, params, sessionId }) + "\0");
    const { result, error } = await new Promise(resolve => waiting.set(id, resolve));
    if (error) throw new Error(`${method}: ${error.message}`);
    return result;
  }

  return {
    async openTab(address, { width = 1280, height = 720 } = {}) {
      const { targetId } = await send("Target.createTarget", { url: "about:blank" });
      const { sessionId } = await send("Target.attachToTarget", { targetId, flatten: true });
      const tab = new Tab((method, params) => send(method, params, sessionId));
      await tab.send("Emulation.setDeviceMetricsOverride", {
        width, height, deviceScaleFactor: 1, mobile: false,
      });
      await tab.visit(address);
      return tab;
    },

    // Every one of its processes ends at once, with no chance to write anything.
    async kill() {
      running.delete(child);
      process.kill(-child.pid, "SIGKILL");
      await once(child, "exit");
    },
  };
}

// Gives up after `ms`, and leaves the caller's next assertion to say what's wrong.
export async function until(condition, ms = 10_000) {
  const end = Date.now() + ms;
  while (!(await condition()) && Date.now() < end) await sleep(20);
}

class Tab {
  constructor(send) {
    this.send = send;
  }

  // Calls a function in the page.
  async run(code, ...values) {
    const expression = `(${code})(...${JSON.stringify(values)})`;
    const { result, exceptionDetails } = await this.send("Runtime.evaluate", {
      expression, returnByValue: true, awaitPromise: true,
    });
    if (exceptionDetails) throw new Error(exceptionDetails.exception.description);
    return result.value;
  }

  async visit(address) {
    await this.send("Page.navigate", { url: `http://127.0.0.1:${port}${address}` });
    await until(() => this.has(".stage, .elsewhere"));
  }

  has(selector) {
    return this.run(selector => document.querySelector(selector) !== null, selector);
  }

  texts(selector) {
    return this.run(it => [...document.querySelectorAll(it)].map(e => e.textContent), selector);
  }

  // The twigs on the floor, each as "34,26 to 45,0".
  twigs() {
    return this.run(() => [...document.querySelectorAll(".twig")].map(twig =>
      twig.ariaLabel.replace("Pick up the twig from ", "").replaceAll(", ", ",")));
  }

  // Gives the control that has this label the focus, and presses Enter.
  async press(label) {
    await this.run(label => [...document.querySelectorAll("button, .peg")]
      .find(it => (it.ariaLabel ?? it.textContent) === label).focus(), label);
    for (const type of ["keyDown", "keyUp"]) {
      await this.send("Input.dispatchKeyEvent", {
        type, key: "Enter", code: "Enter", windowsVirtualKeyCode: 13, text: "\r",
      });
    }
  }

  async lay(...twigs) {
    for (const peg of twigs.flatMap(twig => twig.split(" to "))) {
      await this.press(`Peg at ${peg.replace(",", ", ")}`);
    }
  }

  // The system counts the clicks in a row, and gives the browser `clickCount`.
  async click({ x, y }, clickCount) {
    for (const type of ["mousePressed", "mouseReleased"]) {
      await this.send("Input.dispatchMouseEvent", { type, x, y, button: "left", clickCount });
    }
  }
}

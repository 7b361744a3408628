// Drives the built page in a real Chromium, for what Stet's test tabs can't do: kill the browser,
// change the size of its text, or refuse the clipboard.
import { spawn } from "node:child_process";
import { once } from "node:events";
import { mkdtempSync, readFileSync, rmSync } from "node:fs";
import { createServer } from "node:http";
import { tmpdir } from "node:os";
import { extname, join } from "node:path";
import { setTimeout as sleep } from "node:timers/promises";

export { sleep };

const types = { ".html": "text/html", ".js": "text/javascript", ".svg": "image/svg+xml" };

const server = createServer((request, response) => {
  const { pathname } = new URL(request.url, "http://site");
  const file = join(process.env.SITE, pathname === "/" ? "index.html" : pathname);
  try {
    const body = readFileSync(file);
    response.writeHead(200, { "content-type": types[extname(file)] ?? "text/plain" }).end(body);
  } catch {
    response.writeHead(404).end();
  }
});
await once(server.listen(0, "127.0.0.1").unref(), "listening");
const origin = `http://127.0.0.1:${server.address().port}`;

// Gives `steps` a browser with a new profile, and clears both away afterward. If they fail, so does
// the script, but not until any other browsers have finished.
export async function withBrowser(steps, { textSize = 16 } = {}) {
  const browser = new Browser(textSize);
  try {
    await browser.start();
    await steps(browser);
  } catch (error) {
    console.error(error.stack);
    process.exitCode = 1;
  } finally {
    await browser.kill();
    rmSync(browser.profile, { recursive: true, maxRetries: 10 });
  }
}

class Browser {
  profile = mkdtempSync(join(tmpdir(), "chalk-marks-"));
  #replies = new Map();
  #lastId = 0;

  constructor(textSize) {
    this.textSize = textSize;
  }

  async start() {
    const flags = [
      "--headless",
      "--remote-debugging-pipe",
      `--user-data-dir=${this.profile}`,
      `--blink-settings=defaultFontSize=${this.textSize}`,
      ...(process.env.STET_NO_BROWSER_SANDBOX ? ["--no-sandbox"] : []),
    ];
    this.child = spawn(process.env.CHROME_PATH ?? "chromium", [...flags, "about:blank"], {
      stdio: ["ignore", "ignore", "ignore", "pipe", "pipe"],
      detached: true,
    });
    this.ended = once(this.child, "exit");

    let unread = "";
    this.child.stdio[4].setEncoding("utf8").on("error", () => {}).on("data", (text) => {
      const messages = (unread + text).split("\0");
      unread = messages.pop();
      for (const message of messages.map(JSON.parse)) this.#replies.get(message.id)?.(message);
    });

    this.session = undefined;
    const { targetId } = await this.send("Target.createTarget", { url: "about:blank" });
    this.session = (await this.send("Target.attachToTarget", { targetId, flatten: true })).sessionId;
  }

  // As in a crash, none of the browser's processes gets to save anything.
  async kill() {
    process.kill(-this.child.pid, "SIGKILL");
    await this.ended;
  }

  async send(method, params = {}) {
    const id = ++this.#lastId;
    this.child.stdio[3].write(JSON.stringify({ id, method, params, sessionId: this.session }) + "\0");
    const { result, error } = await new Promise((resolve) => this.#replies.set(id, resolve));
    if (error) throw new Error(`${method}: ${error.message}`);
    return result;
  }

  // Calls a function in the page.
  async run(inPage, ...args) {
    const { result, exceptionDetails } = await this.send("Runtime.evaluate", {
      expression: `(${inPage})(...${JSON.stringify(args)})`,
      awaitPromise: true,
      returnByValue: true,
    });
    if (exceptionDetails) throw new Error(exceptionDetails.exception.description);
    return result.value;
  }

  async until(what, inPage, ...args) {
    for (const deadline = Date.now() + 30_000; !(await this.run(inPage, ...args)); await sleep(10)) {
      if (Date.now() > deadline) throw new Error(`gave up waiting for ${what}`);
    }
  }

  async visit(address) {
    await this.send("Page.navigate", { url: origin + address });
    await this.until("the page", () => document.querySelector("main") !== null);
  }

  // Presses the button that has this name, once it's there and enabled.
  async press(name) {
    await this.until(`"${name}"`, (name) => {
      const button = [...document.querySelectorAll("button:enabled")]
        .find((it) => (it.ariaLabel ?? it.textContent) === name);
      button?.click();
      return button !== undefined;
    }, name);
  }

  async textOf(selector) {
    return this.run((selector) => document.querySelector(selector)?.textContent ?? "", selector);
  }

  // Sets a travel's hundredths, or a meeting's turns.
  async choose(notches) {
    await this.until("a question", () => document.querySelector("#round") !== null);
    await this.run((notches) => {
      const slider = document.querySelector(".travel-slider input");
      if (!slider) return document.getElementById(`turns-${notches}`).click();
      slider.value = notches;
      slider.dispatchEvent(new Event("input", { bubbles: true }));
    }, notches);
  }

  // Gives a guess, and skips to its verdict. On a slow machine, the run may be over already.
  async guess(notches) {
    await this.choose(notches);
    await this.press("Turn the crank");
    await this.until("the verdict", () => {
      [...document.querySelectorAll("button")].find((it) => it.textContent === "Skip")?.click();
      return document.querySelector("#onward:enabled") !== null;
    });
  }
}

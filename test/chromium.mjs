// Serves the built site, and drives its tabs in a real Chromium, with a real clock.
import { spawn } from "node:child_process";
import { once } from "node:events";
import { mkdtempSync, readFileSync } from "node:fs";
import { rm } from "node:fs/promises";
import { createServer } from "node:http";
import { tmpdir } from "node:os";
import { extname, join } from "node:path";
import { setTimeout as sleep } from "node:timers/promises";

const types = { ".html": "text/html", ".js": "text/javascript", ".css": "text/css" };

function serve(request, response) {
  const path = request.url === "/" ? "/index.html" : request.url;
  try {
    const body = readFileSync(join(process.env.SITE, path));
    response.writeHead(200, { "content-type": types[extname(path)] ?? "text/plain" }).end(body);
  } catch {
    response.writeHead(404).end();
  }
}

// Runs `steps` with a function that opens a tab, and stops everything afterward.
export async function withBrowser(steps) {
  const server = createServer(serve).listen(0, "127.0.0.1");
  await once(server, "listening");
  const url = `http://127.0.0.1:${server.address().port}/`;
  const profile = mkdtempSync(join(tmpdir(), "glass-"));
  const chromium = spawn(
    process.env.CHROME_PATH ?? process.env.CHROME ?? "chromium",
    ["--headless", "--no-sandbox", "--remote-debugging-pipe", `--user-data-dir=${profile}`],
    { stdio: ["ignore", "ignore", "ignore", "pipe", "pipe"] },
  );
  const exited = once(chromium, "exit");
  const send = connect(chromium.stdio[3], chromium.stdio[4]);
  const timeUp = sleep(300_000, null, { ref: false }).then(() => {
    throw new Error("the script took five minutes");
  });
  try {
    await Promise.race([steps(() => openTab(send, url)), timeUp]);
  } finally {
    send("Browser.close").catch(() => chromium.kill());
    await exited;
    server.close();
    await rm(profile, { recursive: true, force: true, maxRetries: 10 });
  }
}

function connect(input, output) {
  const waiting = new Map();
  let count = 0;
  let unread = "";
  output.setEncoding("utf8").on("data", (text) => {
    const messages = (unread + text).split("\0");
    unread = messages.pop();
    for (const message of messages.map((it) => JSON.parse(it))) waiting.get(message.id)?.(message);
  });
  return (method, params = {}, sessionId) =>
    new Promise((resolve, reject) => {
      waiting.set(++count, (it) => (it.error ? reject(new Error(it.error.message)) : resolve(it.result)));
      input.write(JSON.stringify({ id: count, method, params, sessionId }) + "\0");
    });
}

async function openTab(sendToBrowser, url) {
  const { targetId } = await sendToBrowser("Target.createTarget", {
    url,
    newWindow: true,
    width: 1400,
    height: 2400,
  });
  const { sessionId } = await sendToBrowser("Target.attachToTarget", { targetId, flatten: true });
  const tab = {
    send: (method, params) => sendToBrowser(method, params, sessionId),

    // Runs a function in the page.
    async run(work, ...values) {
      const { result, exceptionDetails } = await tab.send("Runtime.evaluate", {
        expression: `(${work})(...${JSON.stringify(values)})`,
        returnByValue: true,
        awaitPromise: true,
      });
      if (exceptionDetails) throw new Error(result.description);
      return result.value;
    },

    texts: (selector) =>
      tab.run((it) => [...document.querySelectorAll(it)].map((one) => one.textContent.trim()), selector),

    // Waits for the control with this label, and gives its middle.
    async find(label) {
      for (;;) {
        const point = await tab.run((wanted) => {
          const control = [...document.querySelectorAll("button, input, label, textarea")].find(
            (it) => (it.ariaLabel ?? it.textContent.trim()) === wanted,
          );
          control?.scrollIntoView({ block: "center" });
          const box = control?.getBoundingClientRect();
          return box && { x: box.x + box.width / 2, y: box.y + box.height / 2 };
        }, label);
        if (point) return point;
        await sleep(100);
      }
    },

    // The press is sent at once, even to a tab that's busy.
    press: (point) =>
      Promise.all(
        ["mousePressed", "mouseReleased"].map((type) =>
          tab.send("Input.dispatchMouseEvent", { type, ...point, button: "left", clickCount: 1 }),
        ),
      ),

    async click(label) {
      await tab.press(await tab.find(label));
      await tab.settle();
    },

    // Waits until the tab has had nothing to do for a while.
    settle: () =>
      tab.run(async () => {
        for (let calm = 0; calm < 8; ) {
          const start = performance.now();
          await new Promise((resolve) => setTimeout(resolve, 50));
          calm = performance.now() - start < 150 ? calm + 1 : 0;
        }
      }),
  };
  await sleep(500);
  await tab.find("Undo");
  return tab;
}

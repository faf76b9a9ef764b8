// Opens the built site in Chromium, for what a page test can't do, such as adding a style rule.
import { spawn } from "node:child_process";
import { once } from "node:events";
import { mkdtemp, readFile, rm } from "node:fs/promises";
import { createServer } from "node:http";
import { tmpdir } from "node:os";
import { extname, join } from "node:path";

const types = { ".html": "text/html", ".js": "text/javascript", ".svg": "image/svg+xml" };

// Every address that the browser has asked the site for.
export const requested = [];

async function serveSite(request, response) {
  requested.push(request.url);
  const { pathname } = new URL(request.url, "http://site");
  const file = join(process.env.SITE, pathname === "/" ? "index.html" : pathname);
  const body = await readFile(file).catch(() => null);
  response.writeHead(body ? 200 : 404, { "content-type": types[extname(file)] ?? "text/plain" });
  response.end(body);
}

// Over its pipes, each message of the DevTools protocol is JSON and then a zero byte.
function connect(browser) {
  const waiting = new Map();
  let unread = "", lastId = 0;
  browser.stdio[4].setEncoding("utf8").on("data", (chunk) => {
    const messages = (unread + chunk).split("\0");
    unread = messages.pop();
    for (const reply of messages.map((text) => JSON.parse(text))) waiting.get(reply.id)?.(reply);
  });

  return (method, params, sessionId) => new Promise((resolve, reject) => {
    waiting.set(++lastId, ({ error, result }) => error ? reject(Error(error.message)) : resolve(result));
    browser.stdio[3].write(`${JSON.stringify({ id: lastId, method, params, sessionId })}\0`);
  });
}

// This runs in the page. It waits for an element to be drawn.
async function find(selector) {
  for (let tries = 0; tries < 1500; tries++) {
    const found = document.querySelector(selector);
    if (found) return found;
    await new Promise((resolve) => setTimeout(resolve, 20));
  }

  throw Error(`nothing matches ${selector}`);
}

// `steps` is given `inTab(query, script, ...values)`, which opens a new tab at that query and
// returns what `script(find, ...values)` does there. It's also given `openTab(query)`, for a tab
// that lasts through several scripts and pages.
export async function withChromium(steps) {
  const server = createServer(serveSite).listen(0, "127.0.0.1");
  await once(server, "listening");
  const profile = await mkdtemp(join(tmpdir(), "menu-"));
  const flags = ["--headless", "--remote-debugging-pipe", `--user-data-dir=${profile}`];
  if (process.getuid() === 0) flags.push("--no-sandbox"); // Chromium has none for root.
  const browser = spawn(process.env.CHROME ?? process.env.CHROME_PATH ?? "chromium", flags, {
    stdio: ["ignore", "ignore", "ignore", "pipe", "pipe"],
    timeout: 180_000,
  });
  const exited = once(browser, "exit");
  const send = connect(browser);

  async function openTab(query) {
    const { targetId } = await send("Target.createTarget", { url: "about:blank" });
    const { sessionId } = await send("Target.attachToTarget", { targetId, flatten: true });
    const tab = {
      send: (method, params) => send(method, params, sessionId),
      visit: (query) => tab.send("Page.navigate", { url: `http://127.0.0.1:${server.address().port}/${query}` }),
      close: () => send("Target.closeTarget", { targetId }),
      async run(script, ...values) {
        const { result, exceptionDetails } = await tab.send("Runtime.evaluate", {
          expression: `(${script})(${find}, ...${JSON.stringify(values)})`,
          awaitPromise: true,
          returnByValue: true,
        });
        if (exceptionDetails) throw Error(result.description);
        return result.value;
      },
    };

    await tab.visit(query);
    return tab;
  }

  async function inTab(query, script, ...values) {
    const tab = await openTab(query);
    return tab.run(script, ...values).finally(tab.close);
  }

  try {
    await Promise.race([steps(inTab, openTab), exited.then(() => Promise.reject(Error("Chromium stopped")))]);
  } finally {
    server.close();
    send("Browser.close");
    await exited;
    await rm(profile, { recursive: true, maxRetries: 10 });
  }
}

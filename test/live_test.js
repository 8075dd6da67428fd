// A scene page that's open on set catches up with every edit, or else says that it may be out of
// date. live.sh runs this, with the program's path in PROGRAM and its address in URL.
"use strict";
const assert = require("node:assert/strict");
const { spawn } = require("node:child_process");
const { once } = require("node:events");
const { after, before, test } = require("node:test");
const { setImmediate, setTimeout: sleep } = require("node:timers/promises");
const { Tab, elementById } = require("./fake_tab.js");

const site = process.env.URL;
let server, ann, bo;

async function start() {
  server = spawn(process.env.PROGRAM, { stdio: "ignore" });
  await until("the server starts", () => fetch(`${site}/healthz`).then((r) => r.ok, () => false));
}

async function kill() {
  server.kill("SIGKILL");
  await once(server, "exit");
}

async function until(what, isTrue) {
  const deadline = Date.now() + 30_000;
  while (!(await isTrue())) {
    assert(Date.now() < deadline, `gave up waiting until ${what}`);
    await sleep(10);
  }
}

async function post(cookie, path, fields) {
  const options = { method: "POST", headers: { cookie }, redirect: "manual" };
  const reply = await fetch(site + path, { ...options, body: new URLSearchParams(fields) });
  assert.equal(reply.status, 303);
  return reply.headers;
}

const submit = async (path, fields) => (await post(ann, path, fields)).get("location");

async function signUp(name) {
  const headers = await post("", "/join", { name, password: "a long password" });
  return headers.getSetCookie().map((cookie) => cookie.split(";")[0]).join("; ");
}

const shows = (tab, text) => tab.element("live").innerHTML.includes(text);
const warns = (tab) => !tab.element("not-live").hidden;

// Bo has a new scene of Ann's open. Its first refresh is over, so nothing is still on its way.
async function openScene(t) {
  const film = await submit("/productions", { title: "Rope" });
  await submit(`${film}/crew`, { name: "bo" });
  const scene = await submit(`${film}/scenes`, { title: "Cafe" });
  const rename = (title) => submit(`${scene}/title`, { title });
  const tab = new Tab(site + scene, bo);
  t.after(() => tab.close());
  await tab.load();
  await until("the page has refreshed once", () => tab.repliesDelivered === 1);
  return { scene, tab, rename };
}

before(async () => {
  await start();
  [ann, bo] = [await signUp("ann"), await signUp("bo")];
});

after(kill);

test("the page shows each edit, as a new page would", async (t) => {
  const { scene, tab } = await openScene(t);
  for (const [path, fields] of [
    ["marks", { name: "Rick", x: 0, y: 0 }],
    ["marks", { name: "Ilsa", x: 200, y: 0 }],
    ["axis", { from: "Rick", to: "Ilsa" }],
    ["shots", { label: "A", x: 0, y: 100 }],
    ["shots", { label: "B", x: 0, y: -100 }],
  ]) {
    await submit(`${scene}/${path}`, fields);
    const page = await (await fetch(site + scene, { headers: { cookie: bo } })).text();
    const latest = elementById(page, "live").innerHTML;
    await until(`the page shows the ${path}`, () => tab.element("live").innerHTML === latest);
  }

  assert(shows(tab, "Crosses the axis") && !warns(tab));
  assert.equal(tab.streams.size, 1);
});

test("a late reply doesn't undo a newer one", async (t) => {
  const { tab, rename } = await openScene(t);
  tab.holdsReplies = true;
  await rename("Older");
  await until("a reply is held", () => tab.heldReplies.length > 0);
  tab.holdsReplies = false;
  await rename("Newer");
  await until("the page shows the newer edit", () => shows(tab, "Newer"));
  for (const deliver of tab.heldReplies) deliver();
  await setImmediate();
  assert(shows(tab, "Newer"));
});

test("the page keeps moving when edits come faster than its replies", async (t) => {
  const { tab, rename } = await openScene(t);
  tab.holdsReplies = true;
  for (const [i, title] of ["First", "Second"].entries()) {
    await rename(title);
    await until("its reply is held", () => tab.heldReplies.length > i);
  }

  tab.heldReplies[0]();
  await setImmediate();
  assert(shows(tab, "First"));
});

test("in whatever order replies arrive, the page shows the newest of them so far", async (t) => {
  for (const order of ["012", "021", "102", "120", "201", "210"]) {
    const { tab, rename } = await openScene(t);
    tab.holdsReplies = true;
    for (const i of [0, 1, 2]) {
      await rename(`Draft ${i}`);
      await until("its reply is held", () => tab.heldReplies.length > i);
    }

    let newest = 0;
    for (const i of [...order].map(Number)) {
      tab.heldReplies[i]();
      await setImmediate();
      newest = Math.max(newest, i);
      assert(shows(tab, `Draft ${newest}`) && !warns(tab), `after reply ${i} of ${order}`);
    }
  }
});

test("the page warns while the server is down, and catches up afterward", async (t) => {
  const { tab, rename } = await openScene(t);
  await kill();
  await until("the page warns", () => warns(tab));
  tab.passTime(5_000);
  await until("its next try has failed too", () => tab.streams.size === 0);
  await start();
  await rename("Missed");
  tab.passTime(5_000);
  await until("the page catches up", () => shows(tab, "Missed") && !warns(tab));
});

test("a hidden tab holds no connection, and catches up when it's shown", async (t) => {
  const { tab, rename } = await openScene(t);
  tab.setHidden(true);
  tab.passTime(600_000);
  assert.equal(tab.streams.size, 0);
  await rename("Missed");
  tab.setHidden(false);
  await until("the page catches up", () => shows(tab, "Missed") && !warns(tab));
});

test("a glance at a tab that has missed edits warns, if the network is silent", async (t) => {
  const { tab, rename } = await openScene(t);
  tab.setHidden(true);
  await rename("Missed");
  tab.isSilent = true;
  tab.setHidden(false);
  tab.passTime(3_000);
  assert(warns(tab));
});

test("however a tab is woken, it soon shows the latest edit or else a warning", async (t) => {
  for (const isSilent of [true, false]) {
    for (const hiddenMs of [0, 30_000, 3_600_000]) {
      for (const glancesMs of [[3_000], [1_000, 1_000, 1_000], [59_000, 59_000]]) {
        const { tab, rename } = await openScene(t);
        tab.isSilent = isSilent;
        for (const [i, ms] of glancesMs.entries()) {
          tab.setHidden(true);
          await rename(`Draft ${i}`);
          tab.passTime(hiddenMs);
          tab.setHidden(false);
          if (!isSilent) await until("the page catches up", () => shows(tab, `Draft ${i}`));
          tab.passTime(ms);
        }

        assert.equal(warns(tab), isSilent, `hidden for ${hiddenMs}, shown for ${glancesMs}`);
        tab.close();
      }
    }
  }
});

test("a stream that has silently died is replaced within a minute", async (t) => {
  const { tab, rename } = await openScene(t);
  tab.silenceStreams();
  await rename("Missed");
  tab.passTime(60_000);
  await until("the page catches up", () => shows(tab, "Missed"));
  await rename("Heard");
  await until("the page is live again", () => shows(tab, "Heard"));
  assert.equal(tab.streams.size, 1);
});

test("the page warns when the network goes silent, and catches up afterward", async (t) => {
  const { tab, rename } = await openScene(t);
  tab.isSilent = true;
  tab.silenceStreams();
  await rename("Missed");
  tab.passTime(90_000);
  await until("the page warns", () => warns(tab));
  tab.isSilent = false;
  tab.passTime(5_000);
  await until("the page catches up", () => shows(tab, "Missed") && !warns(tab));
});

test("the page warns once its scene is gone, and doesn't show an error in its place", async (t) => {
  const { scene, tab } = await openScene(t);
  tab.silenceStreams();
  await submit(`${scene}/delete`);
  tab.passTime(60_000);
  tab.silenceStreams(); // so that it's the error page that brings up the warning
  await until("the page warns", () => warns(tab));
  assert(shows(tab, "Cafe"));
});

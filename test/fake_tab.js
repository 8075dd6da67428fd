// Just enough of a browser to run a page's own scripts against a real server. Its clock only moves
// when the test moves it.
"use strict";
const http = require("node:http");
const vm = require("node:vm");

// No element with an id is inside another of its own kind, so a pattern can find its end.
function elementById(html, id) {
  const found = html.match(new RegExp(`<(\\w+)([^>]* id="${id}"[^>]*)>(.*?)</\\1>`, "s"));
  return found && { hidden: / hidden\b/.test(found[2]), innerHTML: found[3] };
}

class Tab {
  streams = new Set(); // those that are open
  isSilent = false; // The network drops everything, without saying so.
  holdsReplies = false;
  heldReplies = []; // Call one to deliver it.
  repliesDelivered = 0;
  #timers = new Set();
  #now = 0;
  #elements = new Map();
  #document = Object.assign(new EventTarget(), { hidden: false });

  constructor(address, cookie) {
    this.address = new URL(address);
    this.headers = { cookie };
  }

  async load() {
    const html = await this.#get(this.address);
    const window = vm.createContext(this.#globals());
    for (const tag of html.matchAll(/<script src="([^"]*)"><\/script>/g)) {
      // A script only sees the elements that come before it.
      const parsed = html.slice(0, tag.index);
      this.#document.getElementById = (id) => {
        if (!this.#elements.has(id)) this.#elements.set(id, elementById(parsed, id));
        return this.#elements.get(id);
      };
      vm.runInContext(await this.#get(tag[1]), window);
    }
  }

  element(id) {
    return this.#document.getElementById(id);
  }

  setHidden(hidden) {
    this.#document.hidden = hidden;
    this.#document.dispatchEvent(new Event("visibilitychange"));
  }

  // Runs the timers that come due. No reply arrives meanwhile.
  passTime(ms) {
    const end = this.#now + ms;
    for (;;) {
      const [next] = [...this.#timers].sort((a, b) => a.due - b.due);
      if (!next || next.due > end) break;
      this.#timers.delete(next);
      this.#now = next.due;
      next.run();
    }
    this.#now = end;
  }

  // They stay open, and never bring anything again.
  silenceStreams() {
    for (const stream of this.streams) stream.isSilent = true;
  }

  close() {
    for (const stream of this.streams) stream.close();
  }

  async #get(path) {
    return (await fetch(new URL(path, this.address), { headers: this.headers })).text();
  }

  #globals() {
    const tab = this;
    return {
      document: this.#document,
      location: { pathname: this.address.pathname },
      setTimeout: (run, ms) => this.#setTimeout(run, ms),
      clearTimeout: (timer) => this.#timers.delete(timer),
      fetch: (path, options) => this.#fetch(path, options),
      AbortSignal: {
        timeout(ms) {
          const controller = new AbortController();
          tab.#setTimeout(() => controller.abort(), ms);
          return controller.signal;
        },
      },
      DOMParser: class {
        parseFromString(html) {
          return { getElementById: (id) => elementById(html, id) };
        }
      },
      EventSource: Stream.bind(null, this),
    };
  }

  #setTimeout(run, ms) {
    const timer = { run, due: this.#now + ms };
    this.#timers.add(timer);
    return timer;
  }

  #fetch(path, options) {
    return new Promise((resolve, reject) => {
      options?.signal?.addEventListener("abort", () => reject(new Error("timed out")));
      if (this.isSilent) return;
      const isHeld = this.holdsReplies;
      this.#get(path).then((html) => {
        const deliver = () => {
          this.repliesDelivered++;
          resolve({ text: async () => html });
        };
        if (isHeld) this.heldReplies.push(deliver);
        else deliver();
      }, reject);
    });
  }
}

// An EventSource that never reconnects by itself, as a browser's doesn't once it's been refused.
class Stream extends EventTarget {
  #tab;
  #request;

  constructor(tab, path) {
    super();
    this.#tab = tab;
    this.isSilent = tab.isSilent;
    tab.streams.add(this);
    this.#request = http.get(new URL(path, tab.address), { headers: tab.headers }, (response) => {
      if (response.headers["content-type"] !== "text/event-stream") return this.#fire("error");
      let unread = "";
      response.on("close", () => this.#fire("error"));
      response.on("data", (chunk) => {
        const blocks = (unread + chunk).split("\n\n");
        unread = blocks.pop();
        for (const block of blocks.filter((each) => /^data:/m.test(each))) {
          this.#fire(block.match(/^event: (.*)$/m)?.[1] ?? "message");
        }
      });
    });
    this.#request.on("error", () => this.#fire("error"));
  }

  close() {
    this.#tab.streams.delete(this);
    this.#request.destroy();
  }

  #fire(name) {
    if (this.#tab.streams.has(this) && !this.isSilent) this.dispatchEvent(new Event(name));
  }
}

module.exports = { Tab, elementById };

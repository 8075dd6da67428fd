// Keeps a scene's page up to date. The server only says that the scene has changed, so this fetches
// the page again, and swaps in its live part. What's being typed is outside that part.
"use strict";

const RETRY_MS = 3_000;
const RENEW_MS = 60_000; // A network can drop a connection without saying so.
const FETCH_MS = 20_000;
const CATCH_UP_MS = 2_000;

const live = document.getElementById("live");
const warning = document.getElementById("not-live");
let events, timer, shownHtml;
let latestFetch = 0;
let latestFinished = 0;

function disconnect() {
  events?.close();
  clearTimeout(timer);
}

// Each new stream begins with a `changed` event, so nothing is missed between streams.
function connect() {
  disconnect();

  // A browser allows six connections to a site, so a hidden tab mustn't hold one.
  if (document.hidden) return;
  events = new EventSource(`${location.pathname}/changes`);
  events.addEventListener("changed", refresh);
  events.addEventListener("error", retry);
  timer = setTimeout(renew, RENEW_MS);
}

// The fetch brings up the warning if the network has gone silent.
function renew() {
  connect();
  refresh();
}

// A tab hears of no edits while it's hidden, so once it's shown it has to catch up or say so.
function warnUnlessCaughtUp() {
  if (document.hidden) return;
  const latestOldFetch = latestFetch;
  setTimeout(() => {
    if (latestFinished <= latestOldFetch) warning.hidden = false;
  }, CATCH_UP_MS);
}

function retry() {
  warning.hidden = false;
  disconnect();
  timer = setTimeout(connect, RETRY_MS);
}

async function refresh() {
  const thisFetch = ++latestFetch;
  const html = await fetchLivePart().catch(() => undefined);
  if (thisFetch < latestFinished) return; // Replies can arrive out of order.
  latestFinished = thisFetch;
  if (html === undefined) return retry();

  warning.hidden = true;
  if (html !== shownHtml) live.innerHTML = shownHtml = html;
}

// An error page or the login page has no live part, and gives undefined.
async function fetchLivePart() {
  const options = { cache: "no-store", signal: AbortSignal.timeout(FETCH_MS) };
  const response = await fetch(location.pathname, options);
  const page = new DOMParser().parseFromString(await response.text(), "text/html");
  return page.getElementById("live")?.innerHTML;
}

document.addEventListener("visibilitychange", connect);
document.addEventListener("visibilitychange", warnUnlessCaughtUp);
connect();

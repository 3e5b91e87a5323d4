#!/usr/bin/env node
// After one visit, the built page opens without a network, with her marks, and she can go on.
// A page test has no service worker, so this drives Chromium itself.
import { withSite } from "./chromium.mjs";

const cell = (criterion) => `[aria-label^="Spaghetti Bridges, ${criterion}"]`;
const key = (mark) => `.keys button:nth-of-type(${mark + 1})`;

async function startAtHome(page) {
  await page.tap(cell("Analysis"));
  await page.tap(key(9));
  await page.shows(cell("Analysis"), "9");
  await page.until(
    "navigator.serviceWorker.getRegistration().then((found) => found?.active?.state)",
    "activated",
  );
}

async function goOnInTheGym(page) {
  await page.shows(cell("Analysis"), "9");
  await page.until("fetch('icon.svg').then((response) => response.ok)", true);
  await page.tap("[role=tab]:nth-of-type(2)");
  await page.shows(".summary h2", "Leaning a little harder");
  await page.tap("[role=tab]:nth-of-type(3)");
  await page.shows(".ranked strong", "Creek Microplastics");
  await page.tap(".unranked .project");
  await page.tap(key(5));
  await page.shows("dialog h2", "Which was really stronger?");
}

await withSite(async (site) => {
  await site.visit(startAtHome);
  await site.stopServer();
  await site.visit(goOnInTheGym);
});

#!/usr/bin/env node
// If the browser refuses the clipboard, she's told so, and sent to the spreadsheet.
// A page test can't refuse it, so this drives Chromium itself.
import { withSite } from "./chromium.mjs";

const refuse = `navigator.clipboard.writeText = navigator.clipboard.write = () =>
  Promise.reject(new DOMException("Refused", "NotAllowedError")), true`;
const notice = "This browser wouldn’t copy it. Try the spreadsheet.";

async function tryToCopy(page) {
  await page.tap("[role=tab]:nth-of-type(3)");
  await page.shows(".dock .primary", "Copy ranking");
  await page.until(refuse, true);
  await page.tap(".dock .primary");
  await page.until(`document.querySelector(".toasts").textContent.includes("${notice}")`, true);
}

await withSite((site) => site.visit(tryToCopy));

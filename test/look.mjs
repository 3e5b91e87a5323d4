#!/usr/bin/env node
// Only the style sheet makes a disputed mark stand out, and hides the marks behind the question.
// A page test can't read styles, so this asks Chromium.
import { withSite } from "./chromium.mjs";

const style = (selector, part = "") =>
  `getComputedStyle(document.querySelector("${selector}"), "${part}")`;

// The sum of the differences in red, green and blue. Orange against paper or gray is some 450.
function distance(...colors) {
  const [one, other] = colors.map((color) => {
    const canvas = new OffscreenCanvas(1, 1).getContext("2d");
    for (const layer of [getComputedStyle(document.body).backgroundColor, color]) {
      canvas.fillStyle = layer;
      canvas.fillRect(0, 0, 1, 1);
    }

    return canvas.getImageData(0, 0, 1, 1).data;
  });

  return one.reduce((sum, channel, i) => sum + Math.abs(channel - other[i]), 0);
}

function standsOut(page, disputed, plain) {
  const colors = [disputed, plain].map((selector) => `${style(selector)}.backgroundColor`);
  return page.until(`(${distance})(${colors.join(", ")}) > 300`, true);
}

async function raiseAFlag(page) {
  await standsOut(page, ".mark.disputed", "tr:has(.flag) .mark:not(.disputed)");
  await page.tap(".dock .primary");
  await page.tap(".keys button:nth-of-type(8)");
  await page.shows(".keypad header p", "1 mark to go");
  await page.tap(".keys button:nth-of-type(8)");
  await page.until(`${style("dialog", "::backdrop")}.backdropFilter`, "blur(7px)");
  await page.tap(".choice:last-child");
  await standsOut(page, ".line.disputed b", ".line:not(.disputed) b");
}

await withSite((site) => site.visit(raiseAFlag));

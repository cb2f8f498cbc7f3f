#!/usr/bin/env node
// What stays in sight when the browser's text is enlarged.
import { equal } from "node:assert/strict";
import { killBrowser, openPage, richGame } from "./chromium.mjs";

const page = await openPage();

async function expectFiguresInSight(width, height, textSize) {
  await page.resize(width, height, textSize);
  await page.run(() => scrollTo(0, 0));
  const figures = await page.inSight(".till .total, .till .rosettes div");
  equal(figures.length, 4, `only [${figures}] are in sight at ${width} by ${height}, with ${textSize}px text`);
}

async function expectSalesReadable(count) {
  const read = new Set();
  for (let line = 0; line < count; line++) {
    await page.run(line => document.querySelectorAll(".sales div")[line].scrollIntoView({ block: "nearest" }), line);
    for (const sale of await page.inSight(".sales div")) read.add(sale);
  }

  equal(read.size, count);
}

async function expectRichGameReadable() {
  await page.cook(richGame);
  await page.click("Serve");
  await page.click("Back to the fryer");
  for (const textSize of [20, 24]) {
    await expectFiguresInSight(1280, 800, textSize);
    await expectSalesReadable(22);
  }
}

await expectRichGameReadable();

await page.startAfresh({ numbered: 1 });
await page.giveUpGold();
await expectRichGameReadable();

// The fullest till has a long title, 27 sales, a best result and a given-up gold. Taller windows
// give the sales more room, so they're tried too.
const special = { daily: "2027-01-12" };
await page.startAfresh(special, { bests: [[special, { stars: 1, cents: 150 }]] });
await page.click("Watch the master");
await page.click("Watch, and give up gold");
for (let flip = 0; flip < 10; flip++) await page.click("Next flip");
for (let textSize = 9; textSize <= 24; textSize++) {
  for (const [width, height] of [[1280, 800], [2560, 800], [1280, 850], [1440, 900], [1920, 1080], [1280, 1400]]) {
    await expectFiguresInSight(width, height, textSize);
  }

  await page.resize(1280, 800, textSize);
  await expectSalesReadable(27);
}

await killBrowser();

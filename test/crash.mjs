#!/usr/bin/env node
// A result and a given-up gold that are two seconds old outlast a killed browser.
import { deepEqual, equal } from "node:assert/strict";
import { setTimeout as sleep } from "node:timers/promises";
import { killBrowser, openPage, richGame } from "./chromium.mjs";

const givenUp = ["Gold was given up to watch the master."];
const secondMaster = [[2, 5], [2, 3], [3, 6], [1, 3], [1, 2], [2, 2], [3, 6], [1, 2], [6, 6], [4, 5]];
const thirdMaster = [[1, 4], [2, 4], [4, 5], [1, 4], [1, 6], [3, 5], [4, 4], [5, 5], [1, 6], [6, 6]];

async function menu(page) {
  await page.click("Menu");
  const lines = await page.texts(".shift .choice");
  await page.click("Close");
  return lines;
}

async function crashSoon() {
  await sleep(2000);
  await killBrowser();
}

let page = await openPage();
await page.choose("Batch 2");
await page.giveUpGold();
await page.choose("Batch 1");
await page.cook(richGame);
await page.click("Serve");
deepEqual(await page.texts(".award p"), ["Gold rosette"]);
await crashSoon();

page = await openPage();
await sleep(2000);
equal((await menu(page))[0], "GLAZED ★ ★ ★ Best $10.00 Gold");
await page.choose("Batch 2");
deepEqual(await page.texts(".till .given-up"), givenUp);
await killBrowser();

// This time the crash has taken all of local storage, and the page's files are slow to come.
page = await openPage(() => {
  localStorage.clear();
  const released = new Promise(release => { window.releaseFiles = release; });
  const open = IDBFactory.prototype.open;
  IDBFactory.prototype.open = function (...args) {
    const request = open.apply(this, args);
    request.addEventListener("success", event => {
      event.stopImmediatePropagation();
      released.then(() => request.dispatchEvent(new Event("success")));
    }, { once: true });

    return request;
  };
});

// Meanwhile the player does worse on batch 1, and takes enough for gold on batches 2 and 3.
equal((await menu(page))[0], "GLAZED ☆ ☆ ☆ Batch 1");
await page.cook(richGame.slice(0, 1));
await page.choose("Batch 2");
await page.cook(secondMaster);
await page.choose("Batch 3");
await page.cook(thirdMaster);
await page.choose("Batch 4");
await page.giveUpGold();
equal((await menu(page))[1], "SUGARY ★ ★ ★ Best $9.40 Silver");
await page.run(() => releaseFiles());
await crashSoon();

page = await openPage();
await sleep(2000);
deepEqual((await menu(page)).slice(0, 3), [
  "GLAZED ★ ★ ★ Best $10.00 Gold",
  "SUGARY ★ ★ ★ Best $9.40 Silver",
  "DONUTS ★ ★ ★ Best $9.65 Gold",
]);

for (const batch of ["Batch 2", "Batch 4"]) {
  await page.choose(batch);
  deepEqual(await page.texts(".till .given-up"), givenUp);
}

await killBrowser();

#!/usr/bin/env node
// A result and a given-up gold that are two seconds old outlast a killed browser.
import { deepEqual, equal } from "node:assert/strict";
import { setTimeout as sleep } from "node:timers/promises";
import { killBrowser, openPage, richGame } from "./chromium.mjs";

let page = await openPage();
await page.choose("Batch 2");
await page.giveUpGold();
await page.choose("Batch 1");
await page.cook(richGame);
await page.click("Serve");
deepEqual(await page.texts(".award p"), ["Gold rosette"]);
await sleep(2000);
await killBrowser();

page = await openPage();
await sleep(2000);
await page.click("Menu");
equal((await page.texts(".shift .choice"))[0], "GLAZED ★ ★ ★ Best $10.00 Gold");
await page.click("Batch 2");
deepEqual(await page.texts(".till .given-up"), ["Gold was given up to watch the master."]);
await killBrowser();

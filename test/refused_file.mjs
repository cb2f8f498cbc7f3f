#!/usr/bin/env node
// A browser that refuses the page its file still records a gold, and the menu gives no warning.
import { deepEqual, equal } from "node:assert/strict";
import { killBrowser, openPage, richGame } from "./chromium.mjs";

// Stet keeps a page's files in IndexedDB.
const page = await openPage(() => {
  IDBFactory.prototype.open = () => {
    window.wasRefused = true;
    throw new DOMException("The page may not keep files.", "SecurityError");
  };
});

await page.cook(richGame);
await page.click("Serve");
deepEqual(await page.texts(".award p"), ["Gold rosette"]);

await page.load();
await page.until(() => window.wasRefused);
await page.click("Menu");
equal((await page.texts(".shift .choice"))[0], "GLAZED ★ ★ ★ Best $10.00 Gold");
deepEqual(await page.texts(".unreadable"), []);
await killBrowser();

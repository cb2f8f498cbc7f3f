#!/usr/bin/env node
// From 320 pixels up, every ticket is wholly on the screen, and the page doesn't scroll sideways.
import { deepEqual } from "node:assert/strict";
import { killBrowser, openPage } from "./chromium.mjs";

const page = await openPage();

// Runs in the page. The stamps are tried as they begin to come down, and once they have.
function faults() {
  const screen = document.documentElement;
  const stamping = [...document.querySelectorAll(".stamp")].flatMap(stamp => {
    // This restarts its animation.
    stamp.style.animation = "none";
    stamp.getAnimations();
    stamp.style.animation = "";
    return stamp.getAnimations();
  });

  const scrolls = screen.scrollWidth > screen.clientWidth;
  for (const animation of stamping) animation.finish();

  const rail = document.querySelector(".rail").getBoundingClientRect();
  const overhanging = [...document.querySelectorAll(".ticket, .ticket *")].filter(part => {
    const { left, right } = part.getBoundingClientRect();
    return left < Math.max(0, rail.left) || right > Math.min(screen.clientWidth, rail.right);
  });

  return [...overhanging.map(part => part.textContent), ...(scrolls ? ["the page scrolls"] : [])];
}

async function expectTicketsFit(batch) {
  for (const textSize of [16, 20, 24]) {
    for (const width of [320, 340, 360, 375, 390, 430, 480, 560, 640, 901, 1280]) {
      await page.resize(width, 800, textSize);
      deepEqual({ batch, width, textSize, faults: await page.run(faults) }, { batch, width, textSize, faults: [] });
    }
  }
}

for (let number = 1; number <= 18; number++) {
  await page.startAfresh({ numbered: number });
  await expectTicketsFit(number);

  // The chef sells every order.
  await page.click("Watch the chef");
  for (let flip = 0; flip < 10; flip++) await page.click("Next flip");
  await expectTicketsFit(`${number}, sold`);
}

await killBrowser();

#!/usr/bin/env node
// Looks at the pixels of the built page in forced colors, as a Windows contrast theme has them.
import assert from "node:assert/strict";
import { withChromium } from "./support/chromium.mjs";

// The page's clock moves only by `pass`, so that a picture can be taken at leisure.
function prepare(notebook) {
  localStorage.setItem("notebook", JSON.stringify(notebook));
  let now = 1000, frames = [];
  Object.defineProperty(Event.prototype, "timeStamp", { get: () => now });
  window.requestAnimationFrame = callback => frames.push(callback);
  window.pass = async time => {
    for (const end = now + time; now < end;) {
      now = Math.min(now + 160, end);
      for (const callback of frames.splice(0)) callback(now);
      await new Promise(done => setTimeout(done));
    }
  };
}

async function start(openTab, theme, notebook) {
  const tab = await openTab();
  await tab.send("Emulation.setDeviceMetricsOverride", {
    width: 1280, height: 800, deviceScaleFactor: 1, mobile: false,
  });
  await tab.send("Emulation.setEmulatedMedia", {
    features: [
      { name: "forced-colors", value: "active" },
      { name: "prefers-color-scheme", value: theme },
    ],
  });
  await tab.visit(prepare, notebook);
  return tab;
}

const wait = (tab, time) => tab.run(time => pass(time), time);

// Presses the space bar after each of these gaps.
async function drum(tab, gaps) {
  for (const gap of gaps) {
    await wait(tab, gap);
    for (const type of ["keyDown", "keyUp"]) {
      await tab.send("Input.dispatchKeyEvent", { type, key: " ", code: "Space" });
    }
  }

  await wait(tab, 1);
}

async function picture(tab) {
  await tab.run(() => {
    for (const animation of document.getAnimations()) animation.cancel();
  });
  return (await tab.send("Page.captureScreenshot")).data;
}

// For each box, the share of its pixels that have a contrast of 3 to 1 between the two pictures.
async function compare(pictures, boxes) {
  const pens = await Promise.all(pictures.map(async data => {
    const image = await createImageBitmap(new Blob([Uint8Array.from(atob(data), c => c.charCodeAt(0))]));
    const pen = new OffscreenCanvas(image.width, image.height).getContext("2d");
    pen.drawImage(image, 0, 0);
    return pen;
  }));
  const light = (bytes, at) => [0.2126, 0.7152, 0.0722]
    .reduce((sum, weight, i) => sum + weight * (bytes[at + i] / 255) ** 2.2, 0.05);
  return boxes.map(({ x, y, width, height }) => {
    const [a, b] = pens.map(pen => pen.getImageData(x - 1, y - 1, width + 2, height + 2).data);
    let changed = 0;
    for (let at = 0; at < a.length; at += 4) {
      const ratio = light(a, at) / light(b, at);
      if (ratio >= 3 || ratio <= 1 / 3) changed++;
    }

    return changed / (a.length / 4);
  });
}

// How much of each match stands out from what's behind it. It leaves out a duet's dots that have
// slid out of view.
async function inkOf(tab, selector) {
  const shown = await picture(tab);
  const boxes = await tab.run(selector => {
    window.marks = [...document.querySelectorAll(selector)].filter(mark => {
      const box = mark.getBoundingClientRect(), lane = mark.closest(".lane");
      return box.width + box.height > 0 && (!lane || (
        box.left > lane.querySelector(".name").getBoundingClientRect().right
        && box.right < lane.getBoundingClientRect().right));
    });
    for (const mark of marks) mark.style.visibility = "hidden";
    return marks.map(mark => mark.getBoundingClientRect().toJSON());
  }, selector);
  const hidden = await picture(tab);
  await tab.run(() => marks.forEach(mark => mark.style.visibility = ""));
  return tab.run(compare, [shown, hidden], boxes);
}

async function expectShown(tab, selector, count) {
  const inks = await inkOf(tab, selector);
  assert.equal(inks.filter(ink => ink > 0.1).length, count, `${selector} shows as ${inks}`);
  return inks;
}

async function lesson(tab) {
  await expectShown(tab, ".pattern i.struck", 20);
  await drum(tab, [0, 5000, 640]);
  await expectShown(tab, ".beat i", 5);
  await expectShown(tab, ".dot i", 2);

  // The second BIG is dropped, and there's a thump too many after HOO!
  await drum(tab, [1280, 640, 100]);
  await wait(tab, 2000);
  await expectShown(tab, ".right i", 4);
  await expectShown(tab, ".wrong i", 1);
  await expectShown(tab, ".hole i", 1);
  await expectShown(tab, ".track line", 4);
  await expectShown(tab, ".worry .bar i", 1);
}

async function duet(tab) {
  await tab.run(() => [...document.querySelectorAll("button")]
    .find(button => button.textContent == "Play a duet").click());

  // BIG is landed, and APE is missed.
  await drum(tab, [24 * 320]);
  await wait(tab, 2 * 320 + 160);
  await expectShown(tab, ".lane .line", 1);
  await expectShown(tab, ".hers .beat", 3);
  await expectShown(tab, ".yours .beat", 5);
  const [landed] = await expectShown(tab, ".landed .beat", 1);
  const [missed] = await expectShown(tab, ".missed .beat", 1);
  assert(landed > 2 * missed, "a landed dot is solid, and a missed one is hollow");
}

await withChromium(async openTab => {
  for (const theme of ["dark", "light"]) {
    for (const [play, notebook] of [[lesson, {}], [duet, { bananas: 4 }]]) {
      const tab = await start(openTab, theme, notebook);
      await play(tab);
      await tab.close();
    }
  }
});

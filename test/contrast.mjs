#!/usr/bin/env node
// Looks at the pixels of the built page in forced colors, as a Windows contrast theme has them.
import assert from "node:assert/strict";
import { withChromium } from "./support/chromium.mjs";

// The page's clock moves only by `pass`, so that a picture can be taken at leisure.
function prepare(notebook) {
  localStorage.setItem("notebook", JSON.stringify(notebook));
  let now = 1000, frames = [];
  Object.defineProperty(Event.prototype, "timeStamp", { get: () => now });
  window.requestAnimationFrame = callback => frames.push(callback);
  window.pass = async time => {
    for (const end = now + time; now < end;) {
      now = Math.min(now + 160, end);
      for (const callback of frames.splice(0)) callback(now);
      await new Promise(done => setTimeout(done));
    }
  };
}

const setColors = (tab, forced) => tab.send("Emulation.setEmulatedMedia", {
  features: [
    { name: "forced-colors", value: forced },
    { name: "prefers-color-scheme", value: tab.theme },
  ],
});

async function start(openTab, theme, notebook) {
  const tab = { ...await openTab(), theme };
  await tab.send("Emulation.setDeviceMetricsOverride", {
    width: 1280, height: 800, deviceScaleFactor: 1, mobile: false,
  });
  await setColors(tab, "active");
  await tab.visit(prepare, notebook);
  return tab;
}

const wait = (tab, time) => tab.run(time => pass(time), time);

// Presses the space bar after each of these gaps.
async function drum(tab, gaps) {
  for (const gap of gaps) {
    await wait(tab, gap);
    for (const type of ["keyDown", "keyUp"]) {
      await tab.send("Input.dispatchKeyEvent", { type, key: " ", code: "Space" });
    }
  }

  await wait(tab, 1);
}

async function picture(tab) {
  await tab.run(() => {
    for (const animation of document.getAnimations()) animation.cancel();
  });
  return (await tab.send("Page.captureScreenshot")).data;
}

// For each box, the share of its pixels that have this much contrast between the two pictures.
async function compare(pictures, boxes, contrast) {
  const pens = await Promise.all(pictures.map(async data => {
    const image = await createImageBitmap(new Blob([Uint8Array.from(atob(data), c => c.charCodeAt(0))]));
    const pen = new OffscreenCanvas(image.width, image.height).getContext("2d");
    pen.drawImage(image, 0, 0);
    return pen;
  }));
  const light = (bytes, at) => [0.2126, 0.7152, 0.0722]
    .reduce((sum, weight, i) => sum + weight * (bytes[at + i] / 255) ** 2.2, 0.05);
  return boxes.map(({ x, y, width, height }) => {
    const [a, b] = pens.map(pen => pen.getImageData(x - 1, y - 1, width + 2, height + 2).data);
    let changed = 0;
    for (let at = 0; at < a.length; at += 4) {
      const ratio = light(a, at) / light(b, at);
      if (ratio >= contrast || ratio <= 1 / contrast) changed++;
    }

    return changed / (a.length / 4);
  });
}

// How much of each match stands out from what's behind it. It leaves out a duet's dots that have
// slid out of view.
async function inkOf(tab, selector, contrast = 3) {
  const shown = await picture(tab);
  const boxes = await tab.run(selector => {
    window.marks = [...document.querySelectorAll(selector)].filter(mark => {
      const box = mark.getBoundingClientRect(), lane = mark.closest(".lane");
      return box.width + box.height > 0 && (!lane || (
        box.left > lane.querySelector(".name").getBoundingClientRect().right
        && box.right < lane.getBoundingClientRect().right));
    });
    for (const mark of marks) mark.style.visibility = "hidden";
    return marks.map(mark => mark.getBoundingClientRect().toJSON());
  }, selector);
  const hidden = await picture(tab);
  await tab.run(() => marks.forEach(mark => mark.style.visibility = ""));
  return tab.run(compare, [shown, hidden], boxes, contrast);
}

async function expectShown(tab, selector, count, least = 0.1) {
  const inks = await inkOf(tab, selector);
  assert.equal(inks.filter(ink => ink > least).length, count, `${selector} shows as ${inks}`);
  return inks;
}

// Forced colors keep words and take away backgrounds. So whatever is drawn without words in ordinary
// colors, however faintly, has to stand out in forced ones. Pictures and icons keep their colors.
async function expectNothingLost(tab) {
  const wordless = "main :empty:not(svg, svg *)";
  await setColors(tab, "none");
  const ordinary = await inkOf(tab, wordless, 1.3);
  await setColors(tab, "active");
  const forced = await inkOf(tab, wordless);
  const names = await tab.run(() => marks.map(mark => mark.parentElement.outerHTML.slice(0, 80)));
  assert.equal(forced.length, ordinary.length);
  assert.deepEqual(names.filter((_, i) => ordinary[i] > 0.1 && forced[i] <= 0.1), []);
}

// The first match has to look different without the attribute that marks it out from its fellows.
async function expectMarkedOut(tab, selector, name, plain) {
  const marked = await picture(tab);
  const box = await tab.run((selector, name, plain) => {
    const mark = document.querySelector(selector), value = mark.getAttribute(name);
    const box = (mark.querySelector(":scope > i") ?? mark).getBoundingClientRect().toJSON();
    mark.setAttribute(name, value.replace(...plain));
    window.undo = () => mark.setAttribute(name, value);
    return box;
  }, selector, name, plain);
  const unmarked = await picture(tab);
  await tab.run(() => undo());
  const [ink] = await tab.run(compare, [marked, unmarked], [box], 3);
  assert(ink > 0.03, `${selector} looks like the others`);
}

async function lesson(tab) {
  await expectNothingLost(tab);
  await expectShown(tab, ".pattern i.struck", 20);
  await expectMarkedOut(tab, "[aria-pressed=true]", "aria-pressed", ["true", "false"]);
  await drum(tab, [0]);
  await wait(tab, 1600);
  await expectMarkedOut(tab, ".lit", "class", ["lit", ""]);
  await drum(tab, [3400, 640]);
  await expectNothingLost(tab);
  await expectShown(tab, ".beat i", 5);
  await expectShown(tab, ".dot i", 2);

  // The second BIG is dropped, and HOO! is late.
  await drum(tab, [1280, 900]);
  await wait(tab, 3000);
  await expectNothingLost(tab);
  await expectMarkedOut(tab, ".trouble", "class", ["trouble", ""]);
  await expectMarkedOut(tab, ".dot.wrong", "class", ["wrong", "right"]);
  await expectShown(tab, ".right i", 3);
  await expectShown(tab, ".wrong i", 1);
  await expectShown(tab, ".hole i", 1);
  await expectShown(tab, ".worry .bar i", 1);
  await expectShown(tab, ".track line:not(.wrong)", 3);

  // This one slants, and so fills little of its box.
  await expectShown(tab, ".track line.wrong", 1, 0.01);
}

async function duet(tab) {
  await tab.run(() => [...document.querySelectorAll("button")]
    .find(button => button.textContent == "Play a duet").click());

  // BIG is landed, and APE is missed.
  await drum(tab, [24 * 320]);
  await wait(tab, 2 * 320 + 160);
  await expectNothingLost(tab);
  await expectShown(tab, ".lane .line", 1);
  await expectShown(tab, ".hers .beat", 5);
  await expectShown(tab, ".yours .beat", 5);
  const [landed] = await expectShown(tab, ".landed .beat", 1);
  const [missed] = await expectShown(tab, ".missed .beat", 1);
  assert(landed > 2 * missed, "a landed dot is solid, and a missed one is hollow");
}

await withChromium(async openTab => {
  for (const theme of ["dark", "light"]) {
    for (const [play, notebook] of [[lesson, {}], [duet, { bananas: 4 }]]) {
      const tab = await start(openTab, theme, notebook);
      await play(tab);
      await tab.close();
    }
  }
});

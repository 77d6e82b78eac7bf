#!/usr/bin/env node
// Opens the built page in Chromium with forced colors, which a page test can't turn on. It takes a
// picture of each button, and goes by the pixels, whichever style sheet they come from.
import assert from "node:assert/strict";
import { setTimeout as sleep } from "node:timers/promises";
import { address, click, inPage, send, withTab } from "./chromium.mjs";

// These are WCAG's ratios for words, and for icons and the states of controls.
const leastForWords = 4.5;
const leastForShapes = 3;

async function press(key) {
  for (const type of ["keyDown", "keyUp"]) await send("Input.dispatchKeyEvent", { type, key });
}

async function hover(selector, index) {
  const { x, y } = await inPage((selector, index) => {
    const button = document.querySelectorAll(selector)[index];
    button.scrollIntoView({ block: "nearest" });
    const box = button.getBoundingClientRect();
    return { x: box.x + box.width / 2, y: box.y + box.height / 2 };
  }, selector, index);

  await send("Input.dispatchMouseEvent", { type: "mouseMoved", x, y });
}

// The panels let some of the lawn through, so it's painted as one of its extremes.
async function open(scheme, lawn) {
  const features = [["forced-colors", "active"], ["prefers-color-scheme", scheme]];
  await send("Emulation.setEmulatedMedia", { features: features.map(([name, value]) => ({ name, value })) });
  await inPage(() => document.body.replaceChildren());
  await send("Page.navigate", { url: address });
  while (!await inPage(() => document.querySelector(".toolbar") !== null)) await sleep(100);
  await inPage(lawn => {
    Object.assign(document.querySelector("canvas").style, { forcedColorAdjust: "none", background: lawn });
  }, lawn);
}

// This runs in the page. For each button, it gives the luminance of its face, and how far the
// pixels of its icon and of its words stand out from that. A few stray pixels don't count.
async function measure(selector, png) {
  const picture = await createImageBitmap(new Blob([Uint8Array.from(atob(png), c => c.charCodeAt(0))]));
  const pen = new OffscreenCanvas(picture.width, picture.height).getContext("2d");
  pen.drawImage(picture, 0, 0);
  const linear = byte => byte <= 10 ? byte / 3295 : ((byte / 255 + 0.055) / 1.055) ** 2.4;
  const luminances = ({ x, y, width, height }) => {
    const { data } = pen.getImageData(...[x, y, width, height].map(n => n * devicePixelRatio));
    return Array.from({ length: data.length / 4 }, (_, k) =>
      0.2126 * linear(data[4 * k]) + 0.7152 * linear(data[4 * k + 1]) + 0.0722 * linear(data[4 * k + 2]));
  };

  const fromTop = (numbers, share) => numbers.sort((a, b) => b - a)[Math.floor(numbers.length * share)];
  return [...document.querySelectorAll(selector)].map(button => {
    const face = fromTop(luminances(button.getBoundingClientRect()), 0.5);
    const standsOut = box => {
      if (!box?.width) return null;
      const ratios = luminances(box).map(ink => (Math.max(ink, face) + 0.05) / (Math.min(ink, face) + 0.05));
      return fromTop(ratios, 0.05);
    };

    const words = document.createRange();
    words.selectNodeContents(button.querySelector("span") ?? button);
    return {
      label: button.ariaLabel ?? button.textContent,
      isOn: button.ariaPressed === "true",
      face,
      icon: standsOut(button.querySelector("svg")?.getBoundingClientRect()),
      words: button.innerText.trim() ? standsOut(words.getBoundingClientRect()) : null,
    };
  });
}

const faults = new Set();

// Notes each of these buttons that can't be read, or that's on and looks like one that's off.
async function look(scene, selector) {
  await inPage(() => new Promise(resolve => requestAnimationFrame(resolve)));
  await inPage(() => document.getAnimations().forEach(animation => animation.finish()));
  const buttons = await inPage(measure, selector, (await send("Page.captureScreenshot")).data);
  assert(buttons.length > 0, `${scene}: there's no ${selector}`);
  for (const { label, isOn, face, icon, words } of buttons) {
    const name = `${scene}: ${label}${isOn ? " is on, and" : ""}`;
    assert(icon !== null || words !== null, `${name} shows nothing`);
    if (words !== null && words < leastForWords) faults.add(`${name} has faint words`);
    if (icon !== null && icon < leastForShapes) faults.add(`${name} has a faint icon`);
    const looksLike = other =>
      Math.max(face, other.face) + 0.05 < leastForShapes * (Math.min(face, other.face) + 0.05);
    if (isOn && buttons.some(other => !other.isOn && looksLike(other))) faults.add(`${name} looks off`);
  }

  return buttons;
}

await withTab([], async () => {
  await send("Emulation.setDeviceMetricsOverride", { width: 1280, height: 720, deviceScaleFactor: 2, mobile: false });

  // The buttons work while the page waits for a GPU, and a software one would make this slow.
  await send("Page.addScriptToEvaluateOnNewDocument", {
    source: "navigator.gpu.requestAdapter = () => new Promise(() => {})",
  });

  for (const scheme of ["light", "dark"]) {
    for (const lawn of ["black", "white"]) {
      const scene = `${scheme}, over ${lawn}`;
      await open(scheme, lawn);
      await press("p");
      const buttons = await look(scene, ".toolbar button");
      assert.deepEqual(
        buttons.filter(button => button.isOn).map(button => button.label),
        ["Champignon", "Rain", "Showers and wild spores", "Pause"],
      );

      await click("New lawn");
      await look(scene, ".toasts button");

      // Each is seen under the pointer before and after it's pressed. The last opens the guide.
      for (const [index, { label }] of buttons.entries()) {
        await hover(".toolbar button", index);
        await look(scene, ".toolbar button");
        await click(label);
        if (label !== "Why rings?") await look(scene, ".toolbar button");
      }

      await hover(".guide footer button", 0);
      await look(scene, ".guide footer button");
    }
  }
});

for (const fault of faults) console.log(fault);
process.exitCode = faults.size === 0 ? 0 : 1;

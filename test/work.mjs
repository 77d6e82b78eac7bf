#!/usr/bin/env node
// Counts the work that the built page does to open, and to grow its lawn for 30 seconds with Speed
// up on. The other tests only see its answers, which stay the same when it gets slower. Nothing here
// goes by the clock.
import assert from "node:assert/strict";
import { address, click, inPage, send, withTab } from "./chromium.mjs";

// This runs in the page. Its frames then come only from `nextFrame`, and each is a fifth of a
// second after the last. They draw nothing, since a software GPU is slow.
function holdFrames() {
  for (const name of ["draw", "drawIndexed"]) GPURenderPassEncoder.prototype[name] = () => {};

  // Headless Chromium loses its GPU once a canvas is shown, so the page gets a plain texture.
  GPUCanvasContext.prototype.configure = function ({ device, ...options }) {
    this.getCurrentTexture = () => device.createTexture({ ...options, size: [this.canvas.width, this.canvas.height] });
  };

  let now = 0;
  const waiting = [];
  window.requestAnimationFrame = callback => waiting.push(callback);
  window.nextFrame = () => {
    now += 200;
    for (const callback of waiting.splice(0)) callback(now);
    return new Promise(resolve => setTimeout(resolve));
  };
}

// This runs in the page too. It counts the calls that make a BigInt from plain numbers.
function countBigInts() {
  window.bigInts = 0;
  const counted = { apply: (...call) => (window.bigInts++, Reflect.apply(...call)) };
  window.BigInt = new Proxy(BigInt, counted);
  for (const name of ["getBigInt64", "getBigUint64"]) {
    DataView.prototype[name] = new Proxy(DataView.prototype[name], counted);
  }
}

const ledger = () => inPage(() => [...document.querySelectorAll(".ledger dd")].map(one => one.textContent));

async function growLawn() {
  await send("Page.navigate", { url: address });
  while ((await ledger()).length === 0) await inPage(() => nextFrame());
  await click("Speed up");
  for (let frame = 0; frame < 30 * 5; frame++) await inPage(() => nextFrame());

  // A page that had stalled would do very little work.
  assert.deepEqual(await ledger(), ["1,171,650", "399,856", "119,013", "186,612"]);
}

await withTab(["--enable-unsafe-webgpu", "--use-webgpu-adapter=swiftshader"], async () => {
  await send("Emulation.setDeviceMetricsOverride", { width: 700, height: 490, deviceScaleFactor: 1, mobile: false });
  for (const setUp of [holdFrames, countBigInts]) {
    await send("Page.addScriptToEvaluateOnNewDocument", { source: `(${setUp})()` });
  }

  await growLawn();

  const bigInts = await inPage(() => window.bigInts);
  assert(bigInts === 0, `The page made ${bigInts} BigInts, which are slow. It needs none.`);
});

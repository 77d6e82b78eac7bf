#!/usr/bin/env node
// Counts the work that the built page does to open, and to grow its lawn for 30 seconds with Speed
// up on. The other tests only see its answers, which stay the same when it gets slower. Nothing here
// goes by the clock.
import assert from "node:assert/strict";
import { address, click, inPage, send, withTab } from "./chromium.mjs";

// The page is to be no slower than it was at 0f116be, which took this many steps. If a change is
// meant to give it more to do, or a new version of Stet does, record this afresh, and say so.
const mostSteps = 499_030_000;

// This runs in the page. Its frames then come only from `nextFrame`, and each is a fifth of a
// second after the last. They draw nothing, since a software GPU is slow.
function holdFrames() {
  for (const name of ["draw", "drawIndexed"]) GPURenderPassEncoder.prototype[name] = () => {};

  // Headless Chromium loses its GPU once a canvas is shown, so the page gets a plain texture.
  GPUCanvasContext.prototype.configure = function ({ device, ...options }) {
    this.getCurrentTexture = () => device.createTexture({ ...options, size: [this.canvas.width, this.canvas.height] });
  };

  let now = 0;
  const waiting = [];
  window.requestAnimationFrame = callback => waiting.push(callback);
  window.nextFrame = () => {
    now += 200;
    for (const callback of waiting.splice(0)) callback(now);
    return new Promise(resolve => setTimeout(resolve));
  };
}

// This runs in the page too. It counts the calls that make a BigInt from plain numbers.
function countBigInts() {
  window.bigInts = 0;
  const counted = { apply: (...call) => (window.bigInts++, Reflect.apply(...call)) };
  window.BigInt = new Proxy(BigInt, counted);
  for (const name of ["getBigInt64", "getBigUint64"]) {
    DataView.prototype[name] = new Proxy(DataView.prototype[name], counted);
  }
}

const ledger = () => inPage(() => [...document.querySelectorAll(".ledger dd")].map(one => one.textContent));

async function growLawn() {
  await send("Page.navigate", { url: address });
  while ((await ledger()).length === 0) await inPage(() => nextFrame());
  await click("Speed up");
  for (let frame = 0; frame < 30 * 5; frame++) await inPage(() => nextFrame());

  // A page that had stalled would do very little work.
  assert.deepEqual(await ledger(), ["1,171,650", "399,856", "119,013", "186,612"]);
}

// A step is a call, a pass of a loop or a branch in the page's own scripts. Chromium's count of
// those is the same however it optimizes them, and however busy the computer is.
async function countSteps(work) {
  await send("Profiler.enable");
  await send("Profiler.startPreciseCoverage", { callCount: true, detailed: true });
  await work();
  return (await send("Profiler.takePreciseCoverage")).result
    .filter(script => script.url.startsWith(address))
    .flatMap(script => script.functions.flatMap(one => one.ranges))
    .reduce((sum, range) => sum + range.count, 0);
}

await withTab(["--enable-unsafe-webgpu", "--use-webgpu-adapter=swiftshader"], async () => {
  await send("Emulation.setDeviceMetricsOverride", { width: 700, height: 490, deviceScaleFactor: 1, mobile: false });
  for (const setUp of [holdFrames, countBigInts]) {
    await send("Page.addScriptToEvaluateOnNewDocument", { source: `(${setUp})()` });
  }

  const steps = await countSteps(growLawn), bigInts = await inPage(() => window.bigInts);
  console.log(`The page took ${steps} steps, and made ${bigInts} BigInts.`);
  assert(steps <= mostSteps, `It should take at most ${mostSteps} steps.`);
  assert(steps > mostSteps / 2, "Either some steps went uncounted, or the limit can come down.");

  // A BigInt costs far more than a step, and the page needs none.
  assert(bigInts === 0, "It should make none.");
});

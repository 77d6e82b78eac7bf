#!/usr/bin/env node
// Times the page against its version at another commit, as it grows a lawn in a large window with
// Speed up on. This goes by the clock, so run it by hand, on a computer that's doing nothing else.
//
//     slow/speed.mjs COMMIT [SECONDS] [PAIRS]
import assert from "node:assert/strict";
import { execFileSync } from "node:child_process";
import { mkdtempSync, rmSync } from "node:fs";
import { tmpdir } from "node:os";
import { join } from "node:path";

const [commit, seconds = 90, pairs = 10] = process.argv.slice(2);
assert(commit && pairs >= 2, "Usage: slow/speed.mjs COMMIT [SECONDS] [PAIRS], with at least two pairs");

const steps = [
  "tab = open_blank_tab()", "tab.add_gpu()", "tab.resize(1920, 1000)", "tab.set_frame_rate(5)",
  "tab.set_gpu_drawing(false)", 'tab.visit("/")', "wait(450ms)", 'tab.click("Speed up")',
  `wait(${seconds}s)`, 'tab.texts(css(".ledger dd"))',
].join("; ");

function run(folder) {
  const start = performance.now();
  const printed = execFileSync("stet", ["eval", "site/src/app.stet", "--for", "30m", steps], {
    cwd: folder, encoding: "utf8", stdio: "pipe",
  });
  const ledger = printed.match(/=> (\[.+\])/)?.[1] ?? assert.fail(printed);
  return { ledger, time: (performance.now() - start) / 1000 };
}

const mean = numbers => numbers.reduce((sum, one) => sum + one) / numbers.length;

const here = join(import.meta.dirname, ".."), there = mkdtempSync(join(tmpdir(), "lawn-"));
const times = new Map([[there, []], [here, []]]);
try {
  execFileSync("git", ["clone", "--quiet", "--no-checkout", here, there]);
  execFileSync("git", ["checkout", "--quiet", commit], { cwd: there });

  // These first runs fill the compiler's caches, so they aren't timed.
  const { ledger } = run(there);
  assert.equal(run(here).ledger, ledger);
  console.log(`Both ledgers show ${ledger}.`);

  // Timings drift, so each version goes first in half of the pairs.
  for (let pair = 0; pair < pairs; pair++) {
    for (const folder of pair % 2 === 0 ? [there, here] : [here, there]) times.get(folder).push(run(folder).time);
  }
} finally {
  rmSync(there, { recursive: true, force: true });
}

const [before, now] = times.values();
const gaps = now.map((time, pair) => time - before[pair]), gap = mean(gaps);
const error = Math.sqrt(mean(gaps.map(one => (one - gap) ** 2)) / (pairs - 1));
console.log(`It took ${mean(before).toFixed(2)} seconds at ${commit}, and takes ${mean(now).toFixed(2)} now.`);
console.log(`The difference is ${gap.toFixed(2)}, with a standard error of ${error.toFixed(2)}.`);
console.log(`It's slower in ${gaps.filter(one => one > 0).length} of ${pairs} pairs.`);

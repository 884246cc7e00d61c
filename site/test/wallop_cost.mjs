#!/usr/bin/env node
// Fails if a run of wallops has become dearer. It goes by the work that `stet eval` counts, which
// doesn't depend on the machine or on how busy that is.
import { execFileSync } from "node:child_process";
import { readFileSync, readdirSync } from "node:fs";

const tests = `${import.meta.dirname}/../src/wallops.tests`;
const ticks = 600;
const slack = 1.25;

function workOf(line) {
  const options = ["eval", tests, "--cost", "--json", "--for", "2m", line];
  const run = JSON.parse(execFileSync("stet", options, { encoding: "utf8" })).lines[0].cases[0];
  if (run.ending !== "finished") throw new Error(`${line} didn't finish`);
  return run.work;
}

function check(isRight, message) {
  console.log(`${isRight ? "ok" : "FAILED"}: ${message}`);
  if (!isRight) process.exitCode = 1;
}

// A count that's far under its record fails too, or the record would soon let the work double.
function checkWork(what, total, recorded) {
  const millions = total / ticks / 1e6;
  check(
    recorded / slack < millions && millions < recorded * slack,
    `${what} takes ${millions.toFixed(2)} million units of work, and is recorded as ${recorded}`,
  );
}

const opening = workOf("run_wallops(50, 0, _ => {})");
const usual = workOf(`run_wallops(50, ${ticks}, _ => {})`);
const springy = workOf(`run_wallops(100, ${ticks}, _ => {})`);
const packed = workOf(`run_wallops(100, ${ticks}, world => pack_for_gpu(world))`);
checkWork("a tick under wallops", usual - opening, 4.1);
checkWork("a tick under wallops at full springiness", springy - opening, 4.6);
checkWork("packing its grains for the GPU", packed - springy, 1.6);

// The same work takes several times as long in JavaScript.
const site = process.env.SITE;
const scripts = readdirSync(site, { recursive: true }).filter((name) => name.endsWith(".js"));
check(
  scripts.some((name) => readFileSync(`${site}/${name}`, "utf8").includes("WebAssembly.Module")),
  "the built page has Wasm",
);

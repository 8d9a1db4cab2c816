// Loads a snapshot with each bit of a tag or of the key flipped, and counts how often each branch
// of the JavaScript is taken. Unlike a clock, those counts are the same on every run.
import assert from "node:assert/strict";
import { readFileSync } from "node:fs";
import { Session } from "node:inspector/promises";
import { pathToFileURL } from "node:url";

const [libraryPath, snapshotPath] = process.argv.slice(2);
const libraryUrl = pathToFileURL(libraryPath).href;
const genuine = readFileSync(snapshotPath);
const key = Uint8Array.from({ length: 16 }, (_, i) => i);

const session = new Session();
session.connect();
await session.post("Profiler.enable");
await session.post("Profiler.startPreciseCoverage", { callCount: true, detailed: true });
const { refusal } = await import(libraryUrl);

// Returns the branch counts of a load that's refused for the section's tag.
async function path(snapshot, anyKey, section) {
  await session.post("Profiler.takePreciseCoverage"); // This resets the counts.
  assert.match(refusal(snapshot, anyKey), new RegExp(`^the ${section} section was altered`));
  const { result } = await session.post("Profiler.takePreciseCoverage");
  return JSON.stringify(result.find((script) => script.url === libraryUrl).functions);
}

function flipped(bytes, start, bit) {
  const copy = Uint8Array.from(bytes);
  copy[start + (bit >> 3)] ^= 1 << (bit & 7);
  return copy;
}

assert.ok(!refusal(genuine, key), "the genuine snapshot has to load");

let start = 8;
for (const section of ["general", "control", "vector", "timer"]) {
  const tagStart = start + 8 + genuine.readUInt32LE(start + 4);
  const farMiss = Uint8Array.from(genuine);
  for (let i = 0; i < 8; i++) farMiss[tagStart + i] ^= 0xff;
  const expected = await path(farMiss, key, section);

  for (let bit = 0; bit < 64; bit++) {
    const found = await path(flipped(genuine, tagStart, bit), key, section);
    assert.ok(found === expected, `a ${section} tag that's wrong in bit ${bit} takes another path`);
  }

  start = tagStart + 8;
}

const expected = await path(genuine, new Uint8Array(16).fill(0xff), "general");
for (let bit = 0; bit < 128; bit++) {
  const found = await path(genuine, flipped(key, 0, bit), "general");
  assert.ok(found === expected, `a key that's wrong in bit ${bit} takes another path`);
}

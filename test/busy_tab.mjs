#!/usr/bin/env node
// A tab doesn't hear of another's saves while it's busy, even if it reads the storage again. Only a
// real browser shows that.
import assert from "node:assert/strict";
import { setTimeout as sleep } from "node:timers/promises";
import { withBrowser } from "./chromium.mjs";

const storedJob = (tab) => tab.run(() => JSON.parse(localStorage.getItem("job")));

const ticked = (tab) =>
  tab.run(() => [...document.querySelectorAll(".summaries :checked")].map((it) => it.ariaLabel));

await withBrowser(async (openTab) => {
  const first = await openTab();
  const lines = Array.from({ length: 240 }, (_, at) => at + 1).map(
    (n) => `G${n},${1 + (n % 13)},${600 + 100 * (n % 19)},900,8,A`,
  );
  for (const label of ["Schedule", "Paste a schedule"]) await first.click(label);
  await first.send("Input.insertText", { text: lines.join("\n") });
  for (const label of ["Put unplaced panes on the nearest rack", "Take 240 panes", "Plan the deliveries"]) {
    await first.click(label);
  }
  assert.equal((await storedJob(first)).deliveries.length, 20);

  // The second tab ticks a delivery while the first is choosing racks.
  const second = await openTab();
  const tick = await second.find("Delivery 2 sent");
  const choosing = first.press(await first.find("Use the nearest racks"));
  await sleep(300);
  await second.press(tick);
  await choosing;
  await first.settle();
  await first.click("Plan");
  await second.settle();
  for (const tab of [first, second]) {
    assert.deepEqual(await ticked(tab), ["Delivery 2 sent"]);
    const { deliveries, panes } = await storedJob(tab);
    assert.deepEqual(
      panes.slice(deliveries[1].start, deliveries[2].start).map((it) => it.mark + it.rack),
      Array.from({ length: 12 }, (_, at) => `G${13 + at}A`),
    );
  }
});

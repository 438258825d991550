#!/usr/bin/env node
// A tab doesn't hear of another's saves while it's busy, even if it reads the storage again. Only a
// real browser shows that.
import assert from "node:assert/strict";
import { setTimeout as sleep } from "node:timers/promises";
import { withBrowser } from "./chromium.mjs";

const refusal =
  "Another tab changed the job, so your change wasn't made. This is the job as it is now.";

const storedJob = (tab) => tab.run(() => JSON.parse(localStorage.getItem("job")));

const ticked = (tab) =>
  tab.run(() => [...document.querySelectorAll(".summaries :checked")].map((it) => it.ariaLabel));

await withBrowser(async (openTab) => {
  const first = await openTab();
  const lines = Array.from({ length: 240 }, (_, at) => at + 1).map(
    (n) => `G${n},${1 + (n % 13)},${600 + 100 * (n % 19)},900,8,A`,
  );
  for (const label of ["Schedule", "Paste a schedule"]) await first.click(label);
  await first.send("Input.insertText", { text: lines.join("\n") });
  for (const label of ["Put unplaced panes on the nearest rack", "Take 240 panes", "Plan the deliveries"]) {
    await first.click(label);
  }
  assert.equal((await storedJob(first)).deliveries.length, 20);

  // The second tab ticks a delivery while the first is choosing racks.
  const second = await openTab();
  while ((await first.texts(".toast")).length > 0) await sleep(200);
  const tick = await second.find("Delivery 2 sent");
  const choosing = first.press(await first.find("Use the nearest racks"));
  await sleep(300);
  await second.press(tick);
  await choosing;
  await first.settle();
  assert.deepEqual(await first.texts(".toast"), [`${refusal}×`]);
  await first.click("Plan");
  await second.settle();
  for (const tab of [first, second]) {
    assert.deepEqual(await ticked(tab), ["Delivery 2 sent"]);
    const { deliveries, panes } = await storedJob(tab);
    assert.deepEqual(
      panes.slice(deliveries[1].start, deliveries[2].start).map((it) => it.mark + it.rack),
      Array.from({ length: 12 }, (_, at) => `G${13 + at}A`),
    );
  }

  // Whatever it was that kept the first tab busy, a click that waited for it is judged the same way.
  const other = await first.find("Delivery 5 sent");
  for (const [number, expected] of [[3, [2, 3]], [null, [2, 3, 5]]]) {
    const theirs = number && (await second.find(`Delivery ${number} sent`));
    const busy = first.run(() => {
      for (const start = performance.now(); performance.now() - start < 4000; );
    });
    await sleep(300);
    if (theirs) await second.press(theirs);
    await Promise.all([first.press(other), busy]);
    for (const tab of [first, second]) await tab.settle();
    for (const tab of [first, second]) {
      assert.deepEqual(await ticked(tab), expected.map((it) => `Delivery ${it} sent`));
    }
  }
});

#!/usr/bin/env python3
"""Flicks a finger over "End step" in Chromium, more quickly than a page test can."""
from chromium import report_from

# A busy page hears all of a flick before it learns that it has scrolled. These touches are made up,
# so they never scroll it, and look just the same.
PROBE = """<script>
  // Returns the step that's being timed afterward.
  async function flick(across, down) {
    const target = await findButton("End step");
    const box = target.getBoundingClientRect();
    for (const [type, part] of [["touchstart", 0], ["touchmove", 1], ["touchend", 1]]) {
      const [x, y] = [box.x + across * part, box.y + box.height / 2 + down * part];
      const touch =
        new Touch({ identifier: 1, target, clientX: x, clientY: y, screenX: x, screenY: y });
      const touches = type == "touchend" ? [] : [touch];
      target.dispatchEvent(new TouchEvent(type, { bubbles: true, touches, changedTouches: [touch] }));
    }
    await pause();
    return document.querySelector(".doing").textContent;
  }

  addEventListener("load", async () => {
    const report = {};
    try {
      for (const label of ["Try the example", "Stopwatch", "Start the watch"]) await click(label);
      report.up = await flick(0, -20);
      scrollTo(0, 50);
      report.down = await flick(0, 20);
      report.sideways = await flick(20, 0);
    } catch (error) {
      report.error = String(error);
    }
    fetch("/", { method: "POST", body: JSON.stringify(report) });
  });
</script>"""

steps = report_from("/", PROBE)
assert steps == {
    "up": "Fold the carton",
    "down": "Fold the carton",
    "sideways": "Wrap two mugs",
}, steps

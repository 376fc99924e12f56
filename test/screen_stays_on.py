#!/usr/bin/env python3
"""Watches the screen's wake locks in Chromium, which a page test can't see."""
from chromium import report_from

# A headless Chromium has no screen and is never hidden. So this stands in for both, as the standard
# has them: a page loses its locks when it's hidden, and is refused one until it's shown.
PROBE = """<script>
  const locks = new Set();
  let isHidden = false;
  Object.defineProperties(document, {
    hidden: { get: () => isHidden },
    visibilityState: { get: () => (isHidden ? "hidden" : "visible") },
  });

  WakeLock.prototype.request = async () => {
    if (isHidden) throw new DOMException("The page is hidden.", "NotAllowedError");
    const lock = Object.create(WakeLockSentinel.prototype);
    lock.release = async () => void locks.delete(lock);
    locks.add(lock);
    return lock;
  };

  function setHidden(value) {
    isHidden = value;
    if (isHidden) locks.clear();
    document.dispatchEvent(new Event("visibilitychange", { bubbles: true }));
  }

  const report = {};
  async function note(moment, expected) {
    await until(() => locks.size == expected);
    report[moment] = locks.size;
  }

  addEventListener("load", async () => {
    try {
      await click("Try the example");
      await click("Stopwatch");
      await note("opened", 0);
      await click("Start the watch");
      await note("started", 1);
      setHidden(true);
      await note("hidden", 0);
      setHidden(false);
      await note("shown", 1);
      await click("Stop");
      await note("stopped", 0);
      setHidden(true);
      setHidden(false);
      await note("shown while stopped", 0);
    } catch (error) {
      report.error = String(error);
    }
    fetch("/", { method: "POST", body: JSON.stringify(report) });
  });
</script>"""

locks = report_from("/", PROBE)
assert locks == {
    "opened": 0,
    "started": 1,
    "hidden": 0,
    "shown": 1,
    "stopped": 0,
    "shown while stopped": 0,
}, locks

#!/usr/bin/env python3
"""Opens the built site in a Chromium whose storage fails, which a page test can't arrange."""
from chromium import report_from

REFUSED = "This browser wouldn't read your saved studies. They may still be there, so try reloading."

# This runs before the page. It breaks one of the browser's calls, and reports the page's warnings.
PROBE = """<script>
  %s = () => { throw new DOMException("refused", "UnknownError") };
  const timer = setInterval(() => {
    if (!document.querySelector(".hero")) return;
    clearInterval(timer);
    const warnings = [...document.querySelectorAll(".alert")].map(it => it.textContent);
    fetch("/", { method: "POST", body: JSON.stringify(warnings) });
  }, 100);
</script>"""

# Wherever a read fails, the page says so, and never that there's no such study.
for call in ["IDBFactory.prototype.open", "IDBDatabase.prototype.transaction"]:
    for address in ["/", "/?study=mugs"]:
        warnings = report_from(address, PROBE % call)
        assert warnings == [REFUSED], (call, address, warnings)

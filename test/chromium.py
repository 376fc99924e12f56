"""Opens the built site in Chromium, for what a page test can't arrange or see."""
import http.server
import json
import os
import queue
import shutil
import signal
import subprocess
import sys
import tempfile
import threading
from pathlib import Path

SITE = Path(os.environ["SITE"])
CHROMIUM = os.environ.get("CHROME_PATH") or shutil.which("chromium")

# What any probe can call.
STEPS = """<script>
  const pause = () => new Promise(resume => setTimeout(resume, 200));

  // Gives the page a moment to act, and then up to ten seconds to meet the condition.
  async function until(condition) {
    for (let tries = 0; tries < 50; tries++) {
      await pause();
      const result = condition();
      if (result) return result;
    }
  }

  const findButton = label => until(() =>
    [...document.querySelectorAll("button, button .name")].find(it => it.textContent == label));

  const click = async label => (await findButton(label)).click();
</script>"""


def report_from(address, probe):
    """Runs the script `probe` before the page's own, and returns the JSON that it posts."""
    if not CHROMIUM:
        Path(os.environ["SKIP_FILE"]).write_text("Chromium wasn't found.")
        sys.exit()

    reports = queue.Queue()

    class Site(http.server.SimpleHTTPRequestHandler):
        def __init__(self, *args):
            super().__init__(*args, directory=SITE)

        def do_GET(self):
            if self.path != address:
                return super().do_GET()
            page = (SITE / "index.html").read_text()
            self.reply(page.replace("<head>", "<head>" + STEPS + probe))

        def do_POST(self):
            report = json.loads(self.rfile.read(int(self.headers["Content-Length"])))
            self.reply("")
            reports.put(report)

        def reply(self, text):
            self.send_response(200)
            self.send_header("Content-Type", "text/html; charset=utf-8")
            self.end_headers()
            self.wfile.write(text.encode())

    server = http.server.ThreadingHTTPServer(("127.0.0.1", 0), Site)
    threading.Thread(target=server.serve_forever, daemon=True).start()
    with tempfile.TemporaryDirectory(ignore_cleanup_errors=True) as profile:
        flags = ["--headless", "--disable-background-networking", f"--user-data-dir={profile}"]
        if os.environ.get("STET_NO_BROWSER_SANDBOX"):
            flags.append("--no-sandbox")
        url = f"http://127.0.0.1:{server.server_port}{address}"
        browser = subprocess.Popen(
            [CHROMIUM, *flags, url], stderr=subprocess.DEVNULL, start_new_session=True
        )
        try:
            return reports.get(timeout=60)
        finally:
            os.killpg(browser.pid, signal.SIGKILL)
            browser.wait()
            server.shutdown()

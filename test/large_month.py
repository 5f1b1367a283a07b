#!/usr/bin/env python3
"""Takes a large month through the built page in Chromium, and prints how long each step took."""
import http.server, json, os, pathlib, queue, random, shutil, signal, subprocess, tempfile, threading

LINES = 2000

chromium = os.environ.get("CHROME_PATH") or shutil.which("chromium")
if not chromium:
    pathlib.Path(os.environ["SKIP_FILE"]).write_text("Chromium wasn't found.")
    raise SystemExit

# A third of the guests aren't claimants.
pick = random.Random(1).randrange
amounts = [pick(300, 9000) for _ in range(LINES)]
rows = ["date,claimant,category,merchant,amount,guests"] + [
    f"2026-12-{pick(1, 32):02},Person {pick(40)},{['meal', 'meal', 'hotel', 'taxi'][pick(4)]},"
    f"Place {pick(50)},{cents // 100}.{cents % 100:02},Person {pick(60)}"
    for cents in amounts
]
extra_files = {
    "/month.csv": "\n".join(rows),
    "/driver.html": pathlib.Path("test/large_month/driver.html").read_text(),
}
reports = queue.Queue()


class Handler(http.server.SimpleHTTPRequestHandler):
    def __init__(self, *args):
        super().__init__(*args, directory=os.environ["SITE"])

    def do_GET(self):
        if self.path not in extra_files:
            return super().do_GET()
        self.send_response(200)
        self.send_header("Content-Type", self.guess_type(self.path))
        self.end_headers()
        self.wfile.write(extra_files[self.path].encode())

    def do_POST(self):
        reports.put(json.loads(self.rfile.read(int(self.headers["Content-Length"]))))

    def log_message(self, *args):
        pass


server = http.server.ThreadingHTTPServer(("127.0.0.1", 0), Handler)
threading.Thread(target=server.serve_forever, daemon=True).start()
with tempfile.TemporaryDirectory(ignore_cleanup_errors=True) as profile:
    address = f"http://127.0.0.1:{server.server_port}/driver.html"
    command = [chromium, "--headless", "--no-sandbox", f"--user-data-dir={profile}", address]
    browser = subprocess.Popen(command, stderr=subprocess.DEVNULL, start_new_session=True)
    try:
        report = reports.get(timeout=120)
    finally:
        os.killpg(browser.pid, signal.SIGKILL)
        browser.wait()

print(report["milliseconds"])
claimed, approved, refused, pending = report["totals"]
assert claimed == sum(amounts) == approved + refused + pending, report
assert min(approved, refused, pending) > 0 and sum(report["repaid"]) == approved, report

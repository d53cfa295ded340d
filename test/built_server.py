"""What the scripts share: starting the built server, and calling it as the page would."""
import contextlib
import csv
import io
import json
import os
import re
import subprocess
import time
import urllib.request
from pathlib import Path

PASSWORD = "a-password"
LOG = Path("server.log")


class Client:
    def __init__(self):
        self.opener = urllib.request.build_opener(
            urllib.request.ProxyHandler({}), urllib.request.HTTPCookieProcessor()
        )

    def call(self, export, **arguments):
        url = os.environ["URL"]
        headers = {"content-type": "application/json", "origin": url}
        body = json.dumps(arguments).encode()
        request = urllib.request.Request(f"{url}/_calls/{export}", body, headers)
        return json.load(self.opener.open(request, timeout=60))

    def download(self, song):
        """Returns the rows of a final song's CSV file."""
        reply = self.opener.open(f"{os.environ['URL']}/songs/{song}/split-sheet.csv", timeout=60)
        return list(csv.reader(io.StringIO(reply.read().decode("utf-8-sig"))))


def signed_in(email):
    client = Client()
    client.call("account/sign_in", email=email, password=PASSWORD)
    return client


def logged(pattern, count):
    """Waits until the server's log has that many matches, and returns them."""
    for _ in range(600):
        matches = re.findall(pattern, LOG.read_text(errors="replace"))
        if len(matches) >= count:
            return matches
        time.sleep(0.1)
    raise SystemExit(f"The server didn't log {pattern} {count} times.")


@contextlib.contextmanager
def running():
    settings = {"SMTP": "log", "ADMIN_EMAIL": "admin@example.com", "ADMIN_PASSWORD": PASSWORD}
    with LOG.open("w") as log:
        server = subprocess.Popen(os.environ["PROGRAM"], env=os.environ | settings, stdout=log, stderr=log)
    try:
        logged(r"ready \d+", 1)
        yield
    finally:
        server.terminate()
        server.wait()

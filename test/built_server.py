"""What the scripts share: starting the built server, and calling it as the page would."""
import contextlib
import csv
import io
import json
import os
import re
import subprocess
import tarfile
import time
import urllib.request
from pathlib import Path

PASSWORD = "a-password"
LOG = Path("server.log")


class Client:
    def __init__(self):
        self.opener = urllib.request.build_opener(
            urllib.request.ProxyHandler({}), urllib.request.HTTPCookieProcessor()
        )

    def call(self, export, **arguments):
        url = os.environ["URL"]
        headers = {"content-type": "application/json", "origin": url}
        body = json.dumps(arguments).encode()
        request = urllib.request.Request(f"{url}/_calls/{export}", body, headers)
        return json.load(self.opener.open(request, timeout=60))

    def songs(self):
        """Returns the id of each song that they can see, by its title."""
        return {it["title"]: it["id"] for it in self.call("catalog/list")}

    def form(self, song):
        return self.call("ratings/mine", id=song)

    def rate(self, song, points=None, round=1, form=None):
        """Sends `points` for the other writers, in order, or else the form as it starts. Give a
        `form` to send from one that was opened earlier."""
        form = form or self.form(song)
        shown = form["ratings"]
        given = [{**rating, "points": it} for rating, it in zip(shown, points, strict=True)] if points else shown
        change = {"was": shown, "now": given}
        self.call("ratings/send", id=song, round=round, revision=form["revision"], change=change)

    def accept(self, song, round):
        self.call("decisions/accept", seen={"song_id": song, "round": round})

    def shares(self, song, round):
        return [it["hundredths"] for it in self.call("versions/one", id=song, round=round)["lines"]]

    def amend(self, song, change_share):
        """Saves the song's form, after `change_share` has changed each fixed share."""
        form = self.call("manage/edit_form", id=song)
        was = form["listing"]
        rows = [{**row, "share": change_share(row["share"])} for row in was["fixed_shares"]]
        self.call("manage/amend", seen=form["position"], change={"was": was, "now": {**was, "fixed_shares": rows}})

    def download(self, song):
        """Returns the rows of a final song's CSV file."""
        reply = self.opener.open(f"{os.environ['URL']}/songs/{song}/split-sheet.csv", timeout=60)
        return list(csv.reader(io.StringIO(reply.read().decode("utf-8-sig"))))


def signed_in(email):
    client = Client()
    client.call("account/sign_in", email=email, password=PASSWORD)
    return client


def logged(pattern, count):
    """Waits until the server's log has that many matches, and returns them."""
    for _ in range(600):
        matches = re.findall(pattern, LOG.read_text(errors="replace"))
        if len(matches) >= count:
            return matches
        time.sleep(0.1)
    raise SystemExit(f"The server didn't log {pattern} {count} times.")


@contextlib.contextmanager
def running(saved_data=None):
    """`saved_data` names an archive in this folder, which has what an earlier release saved."""
    if saved_data:
        with tarfile.open(Path(__file__).with_name(saved_data)) as archive:
            archive.extractall("data")
    settings = {"SMTP": "log", "ADMIN_EMAIL": "admin@example.com", "ADMIN_PASSWORD": PASSWORD}
    with LOG.open("w") as log:
        server = subprocess.Popen(os.environ["PROGRAM"], env=os.environ | settings, stdout=log, stderr=log)
    try:
        logged(r"ready \d+", 1)
        yield
    finally:
        server.terminate()
        server.wait()

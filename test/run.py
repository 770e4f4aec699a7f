#!/usr/bin/env python3
"""Runs the built program, $PROGRAM, against a real HTTP server. It starts in an empty folder."""
import csv
import http.server
import json
import os
import subprocess
import threading
import urllib.parse

ROW_COUNT = 500_000
HOUSE_COUNT = 1_000

lookups = []
countries = []  # each lookup's values of countrycodes
halfway = threading.Event()
killed = threading.Event()


class Service(http.server.BaseHTTPRequestHandler):
    """Puts house number N at latitude N / 10,000. Only the places in Thun have a rank and a name."""

    protocol_version = "HTTP/1.1"
    disable_nagle_algorithm = True

    def do_GET(self):
        url = urllib.parse.urlsplit(self.path)
        query = urllib.parse.parse_qs(url.query, keep_blank_values=True)
        address = query["q"][0]
        lookups.append(address)
        countries.append(query.get("countrycodes", []))
        if len(lookups) == HOUSE_COUNT // 2:
            halfway.set()
            killed.wait()
            self.close_connection = True
            return

        house = int(address.split()[0])
        place = {"lat": latitude(house), "lon": "8"}
        if address.endswith("thun"):
            place.update(place_rank=16 if house % 2 else 30, display_name=f"{house}, Thun")

        body = json.dumps([place]).encode()
        self.send_response(200)
        self.send_header("Content-Length", str(len(body)))
        self.end_headers()
        self.wfile.write(body)

    def log_message(self, *_):
        pass


def latitude(house):
    return f"{house / 10_000:.7f}"


def main():
    spellings = ["{} Main Street, Bern", "{}  MAIN ST BERN", " {} main st., bern"]
    rows = [[str(i), spellings[i % 3].format(i % HOUSE_COUNT)] for i in range(ROW_COUNT)]
    with open("in.csv", "w", newline="") as file:
        csv.writer(file).writerows([["id", "address"]] + rows)

    server = http.server.ThreadingHTTPServer(("127.0.0.1", int(os.environ["PORT"])), Service)
    threading.Thread(target=server.serve_forever, daemon=True).start()
    os.environ["GEOCODER_URL"] = os.environ["URL"]
    command = [os.environ["PROGRAM"], "in.csv", "out.csv", "--rate", "1000"]

    # Only the lookup that was in flight at the kill may be sent again.
    with subprocess.Popen(command) as first:
        reached_halfway = halfway.wait(timeout=120)
        first.kill()
        killed.set()
    assert reached_halfway and not os.path.exists("out.csv")

    subprocess.run(command, check=True, timeout=120)
    addresses = [f"{house} main st bern" for house in range(HOUSE_COUNT)]
    assert lookups == addresses[: HOUSE_COUNT // 2] + addresses[HOUSE_COUNT // 2 - 1 :]

    with open("out.csv", newline="") as file:
        header, *written = csv.reader(file)
    assert header == ["id", "address", "latitude", "longitude", "reason"]
    assert written == [
        row + [latitude(i % HOUSE_COUNT), "8.0000000", ""] for i, row in enumerate(rows)
    ]

    check_fallbacks(command, rows)
    check_countries(command, rows, addresses)
    check_outputs()


def check_fallbacks(command, rows):
    """Every row's main address has a place with no rank by now, so every row falls back."""
    rows = [row + [str(i % HOUSE_COUNT), "Thun"] for i, row in enumerate(rows)]
    with open("in.csv", "w", newline="") as file:
        csv.writer(file).writerows([["id", "address", "house", "town"]] + rows)

    sent_before = len(lookups)
    options = ["--at-least", "street", "--fallback", "house+town"]
    subprocess.run(command + options, check=True, timeout=120)
    assert sorted(lookups[sent_before:]) == sorted(f"{house} thun" for house in range(HOUSE_COUNT))

    def added(house):
        if house % 2:
            return ["", "", "too_coarse", "unknown", "", "0"]
        return [latitude(house), "8.0000000", "", "building", f"{house}, Thun", "1"]

    with open("out.csv", newline="") as file:
        _, *written = csv.reader(file)
    assert written == [row + added(i % HOUSE_COUNT) for i, row in enumerate(rows)]


def check_countries(command, rows, addresses):
    """Every address has an answer from the whole world by now, so they need a new checkpoint."""
    assert countries == [[]] * len(lookups)
    sent_before = len(lookups)
    os.remove("out.csv")

    command = command + ["--country", "LI", "--country", "ch", "--country", "li"]
    assert subprocess.run(command, timeout=120).returncode == 2
    assert len(lookups) == sent_before and not os.path.exists("out.csv")

    subprocess.run(command + ["--checkpoint", "alps.checkpoint"], check=True, timeout=120)
    assert lookups[sent_before:] == addresses
    assert countries[sent_before:] == [["ch,li"]] * HOUSE_COUNT

    with open("out.csv", newline="") as file:
        _, *written = csv.reader(file)
    assert [row[:2] for row in written] == rows
    assert all(row[4:] == [latitude(int(row[2])), "8.0000000", ""] for row in written)


def check_outputs():
    """A fake disk has no devices, and doesn't apply the program's limits to links."""
    with open("one.csv", "w") as file:
        file.write("address\n7 Elm Rd\n")
    os.mkdir("sites")
    os.symlink("sites/new.csv", "to_new")
    os.symlink("nope/new.csv", "to_nope")

    def run(output):
        command = [os.environ["PROGRAM"], "one.csv", output, "--checkpoint", "one.checkpoint"]
        return subprocess.run(command, capture_output=True, text=True, timeout=120)

    before = (len(lookups), sorted(os.listdir()))
    for output in ["nope/out.csv", "sites", "one.csv/out.csv", "to_nope", "/dev/null/out.csv"]:
        refused = run(output)
        assert refused.returncode == 2 and output in refused.stderr, refused
        assert (len(lookups), sorted(os.listdir())) == before

    written = f"address,latitude,longitude,reason\n7 Elm Rd,{latitude(7)},8.0000000,\n"
    for output, printed in [("/dev/stdout", written), ("/dev/null", ""), ("to_new", "")]:
        saved = run(output)
        assert (saved.returncode, saved.stdout) == (0, printed), saved
    with open("sites/new.csv") as file:
        assert file.read() == written


main()

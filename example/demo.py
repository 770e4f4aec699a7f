#!/usr/bin/env python3
"""Runs a command with GEOCODER_URL set to a stand-in service on this machine, and then stops it."""
import http.server
import json
import os
import subprocess
import sys
import threading
import urllib.parse

# Each has a normalized address, a country, a latitude, a longitude, a rank and a name.
PLACES = [
    ("12 main st", "us", "39.8", "-89.65", 30, "12 Main Street"),
    ("75001", "fr", "48.86", "2.34", 21, "Paris"),
    ("75001", "us", "32.96", "-96.84", 21, "Addison"),
]


class Service(http.server.BaseHTTPRequestHandler):
    def do_GET(self):
        query = dict(urllib.parse.parse_qsl(urllib.parse.urlsplit(self.path).query))
        found = [
            {"lat": lat, "lon": lon, "place_rank": rank, "display_name": name}
            for address, country, lat, lon, rank, name in PLACES
            if address == query.get("q") and country in query.get("countrycodes", country).split(",")
        ]
        body = json.dumps(found[:1]).encode()
        self.send_response(200)
        self.send_header("Content-Length", str(len(body)))
        self.end_headers()
        self.wfile.write(body)

    def log_message(self, *_):
        pass


if len(sys.argv) < 2:
    sys.exit("usage: demo.py COMMAND...")

server = http.server.HTTPServer(("127.0.0.1", 0), Service)
threading.Thread(target=server.serve_forever, daemon=True).start()
os.environ["GEOCODER_URL"] = f"http://127.0.0.1:{server.server_port}"
sys.exit(subprocess.run(sys.argv[1:]).returncode)

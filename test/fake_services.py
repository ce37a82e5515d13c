# Serves made-up ads as the board and the partner would, on the loopback address, and launches the
# program against them. The server ends with the script that started it.
import datetime
import http.server
import json
import os
import subprocess
import sys
import threading
import urllib.parse

MONDAY = datetime.date(2026, 11, 2)


def date(day):
    return str(MONDAY + datetime.timedelta(days=day))


# An ad is a dict with source, id, title, by, region, day, last_day and text, and perhaps teaser,
# suburb and pay. Its days count from MONDAY. Its text is None if it has been withdrawn.
def board_listing(ad):
    return {
        "id": ad["id"], "title": ad["title"], "advertiser": ad["by"], "teaser": ad.get("teaser"),
        "location": {"state": "NSW", "region": ad["region"], "suburb": ad.get("suburb")},
        "salary": ad.get("pay"), "posted": date(ad["day"]), "closes": date(ad["last_day"]),
    }


def partner_listing(ad):
    return {
        "reference": ad["id"], "headline": ad["title"], "company": ad["by"],
        "summary": ad.get("teaser"), "state": "NSW", "area": ad["region"],
        "suburb": ad.get("suburb"), "pay": ad.get("pay"),
        "listed": date(ad["day"]), "expires": date(ad["last_day"]),
    }


class Services(http.server.ThreadingHTTPServer):
    # Port 0 is any that's free.
    def __init__(self, port=0, page_size=100):
        super().__init__(("127.0.0.1", port), Handler)
        self.page_size = page_size
        self.asked = []  # the ids in the latest run's detail requests
        self.show([])
        threading.Thread(target=self.serve_forever, daemon=True).start()

    # Lists these ads, in this order, in place of any others.
    def show(self, ads):
        self.ads = {ad["id"]: ad for ad in ads}
        self.searches = {}

    def launch(self, command, **streams):
        self.asked.clear()
        url = f"http://127.0.0.1:{self.server_port}"
        settings = {"BOARD_URL": url, "BOARD_TOKEN": "a", "PARTNER_URL": url, "PARTNER_TOKEN": "b"}
        return subprocess.Popen(command, env={**os.environ, **settings}, **streams)

    # Returns what the command printed. It has to succeed.
    def run(self, command):
        process = self.launch(command, stdout=subprocess.PIPE)
        printed, _ = process.communicate()
        assert process.returncode == 0, process.returncode
        return printed

    def search(self, source, first, last):
        if (source, first, last) not in self.searches:
            self.searches[source, first, last] = [
                ad for ad in self.ads.values()
                if ad["source"] == source and date(ad["day"]) <= last
                and date(ad["last_day"]) >= first
            ]
        return self.searches[source, first, last]

    def board_page(self, query):
        found = self.search("board", query["from"], query["to"])
        end = int(query["page"]) * self.page_size
        page = [board_listing(ad) for ad in found[end - self.page_size:end]]
        pages = -(-len(found) // self.page_size)
        return {"ads": page, "total_pages": pages, "total_ads": len(found)}

    def partner_page(self, query):
        found = self.search("partner", query["since"], query["until"])
        end = int(query.get("cursor", 0)) + self.page_size
        page = [partner_listing(ad) for ad in found[end - self.page_size:end]]
        return {"listings": page, "next_cursor": str(end) if end < len(found) else None}

    # Returns the status and the body.
    def reply(self, url):
        kind, _, id = url.path[1:].partition("/")
        if not id:
            query = dict(urllib.parse.parse_qsl(url.query))
            return 200, self.board_page(query) if kind == "ads" else self.partner_page(query)

        self.asked.append(id)
        text = self.ads[id]["text"]
        if text is None:
            return 404, {}
        return 200, {"description" if kind == "ads" else "body": text}

    def handle_error(self, request, address):
        if not isinstance(sys.exc_info()[1], ConnectionError):  # A run may be killed.
            super().handle_error(request, address)


class Handler(http.server.BaseHTTPRequestHandler):
    protocol_version = "HTTP/1.1"
    disable_nagle_algorithm = True

    def do_GET(self):
        status, reply = self.server.reply(urllib.parse.urlsplit(self.path))
        body = json.dumps(reply).encode()
        self.send_response(status)
        self.send_header("Content-Length", str(len(body)))
        self.end_headers()
        self.wfile.write(body)

    def log_message(self, *_):
        pass

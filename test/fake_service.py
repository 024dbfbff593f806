"""A publishing service that keeps its books in memory, for the scripts and for trying the command.

Usage: python3 fake_service.py PORT
"""
import contextlib
import hashlib
import http.server
import json
import re
import sys
import time

TOKEN = "placeholder"


def hash_of(text):
    return hashlib.sha256(text).hexdigest()


class Handler(http.server.BaseHTTPRequestHandler):
    # Connections are kept, as a real service's are, so a reply can be lost on one that's reused.
    protocol_version = "HTTP/1.1"
    disable_nagle_algorithm = True

    def handle(self):
        self.server.connections += 1
        with contextlib.suppress(ConnectionError):  # The command may hang up at any time.
            super().handle()

    def do_GET(self):
        route = re.fullmatch(r"/books/([^/]+)", self.path)
        if not self.server.tells:
            return self.reply(501, "it only takes uploads")
        if self.headers["authorization"] != f"Bearer {TOKEN}":
            return self.reply(401, "the token is wrong")
        if not route:
            return self.reply(404, "no such route")

        chapters = self.server.books.get(route[1], [])
        listing = {"chapters": len(chapters), "sha256": list(map(hash_of, chapters))}
        self.reply(200, json.dumps(self.server.fixed_listing or listing))

    def do_PUT(self):
        text = self.rfile.read(int(self.headers["content-length"]))
        route = re.fullmatch(r"/books/([^/]+)/chapters/([1-9][0-9]*)", self.path)
        if self.headers["authorization"] != f"Bearer {TOKEN}":
            return self.reply(401, "the token is wrong")
        if not route:
            return self.reply(404, "no such route")

        chapters, number = self.server.books.setdefault(route[1], []), int(route[2])
        condition = self.headers["if-match"]
        self.server.uploads.append(number)
        self.server.conditions.append(condition)
        time.sleep(self.server.upload_seconds)
        if self.server.refusal is not None and len(chapters) >= self.server.room:
            return self.reply(403, self.server.refusal)

        live = chapters[number - 1] if number <= len(chapters) else None
        if live == text:
            return self.reply(200, json.dumps({"sha256": hash_of(text)}))

        if condition is not None:
            if live is None or condition != f'"{hash_of(live)}"':
                return self.reply(412, "that isn't the text that's published under this number")
            chapters[number - 1] = text
        elif live is not None:
            return self.reply(409, "a different text is published under this number")
        elif number > len(chapters) + 1:
            return self.reply(409, "an earlier chapter is missing")
        else:
            chapters.append(text)

        if number in self.server.loses_replies_to:
            self.close_connection = True
            return

        self.reply(201 if live is None else 200, json.dumps({"sha256": hash_of(text)}))

    def reply(self, status, body):
        self.send_response(status)
        self.send_header("content-length", len(body))
        self.end_headers()
        self.wfile.write(body.encode())

    def log_message(self, *_):
        pass


class Service(http.server.ThreadingHTTPServer):
    def __init__(self, port):
        super().__init__(("127.0.0.1", port), Handler)
        self.books = {}
        self.uploads = []
        self.conditions = []  # The If-Match header of each upload.
        self.upload_seconds = 0
        self.connections = 0
        self.loses_replies_to = []
        # If there's a refusal, it's the answer to every upload once a book has `room` chapters.
        self.refusal, self.room = None, 0
        self.tells = True
        self.fixed_listing = None  # If there's one, it's the answer to what the service has.


if __name__ == "__main__":
    Service(int(sys.argv[1])).serve_forever()

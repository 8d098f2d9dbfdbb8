"""A small WebDAV store for tests and for trying foldersync: python3 dav_server.py FOLDER PORT

It listens on this machine only, and has no sign-in.
"""
import hashlib
import http.server
import os
import shutil
import sys
import tempfile
import threading
import time
from urllib.parse import quote, unquote, urlsplit


def etag(path):
    if not os.path.isfile(path):
        return None
    stat = os.stat(path)
    return '"%s"' % hashlib.md5(f"{stat.st_ino} {stat.st_size} {stat.st_mtime_ns}".encode()).hexdigest()


def describe(href, path):
    if os.path.isdir(path):
        properties = "<resourcetype><collection/></resourcetype>"
    else:
        properties = (f"<resourcetype/><getetag>{etag(path)}</getetag>"
                      f"<getcontentlength>{os.path.getsize(path)}</getcontentlength>")
    return (f"<response><href>{href}</href><propstat><prop>{properties}</prop>"
            "<status>HTTP/1.1 200 OK</status></propstat></response>")


class Handler(http.server.BaseHTTPRequestHandler):
    protocol_version = "HTTP/1.1"
    disable_nagle_algorithm = True

    def log_message(self, *_):
        pass

    def file_for(self, url):
        names = [name for name in unquote(urlsplit(url).path).split("/") if name]
        if ".." in names:
            raise ValueError(url)
        return os.path.join(self.server.folder, *names)

    def reply(self, status, body=b"", tag=None, size=None):
        self.send_response(status)
        self.send_header("Content-Length", str(len(body) if size is None else size))
        if tag:
            self.send_header("ETag", tag)
        self.end_headers()
        self.wfile.write(body)

    def refusal(self, path):
        if not os.path.exists(path) and self.command not in ("PUT", "MKCOL"):
            return 404
        if "If-Match" in self.headers and self.headers["If-Match"] != etag(path):
            return 412
        if "If-None-Match" in self.headers and os.path.exists(path):
            return 412
        return None if os.path.isdir(os.path.dirname(path)) else 409

    def answer(self):
        """Takes the whole body first, and then checks the conditions and acts in one step."""
        self.server.methods.append(self.command)
        left = int(self.headers.get("Content-Length", 0))
        with tempfile.TemporaryFile() as self.body:
            while left:
                piece = self.rfile.read(min(left, 1 << 20))
                if not piece:
                    return
                left -= self.body.write(piece)
            path = self.file_for(self.path)
            with self.server.lock:
                status = self.refusal(path)
                self.reply(status) if status else getattr(self, self.command.lower())(path)

    do_PROPFIND = do_HEAD = do_GET = do_PUT = do_DELETE = do_MKCOL = do_MOVE = answer

    def propfind(self, path):
        entries = [describe(self.path, path)]
        if self.headers["Depth"] == "1" and os.path.isdir(path):
            entries += [describe(self.path + quote(name), os.path.join(path, name)) for name in os.listdir(path)]
        self.reply(207, f'<multistatus xmlns="DAV:">{"".join(entries)}</multistatus>'.encode())

    def head(self, path):
        self.reply(200, tag=etag(path), size=os.path.getsize(path))

    def get(self, path):
        self.head(path)
        with open(path, "rb") as file:
            shutil.copyfileobj(file, self.wfile)

    def put(self, path):
        self.body.seek(0)
        with open(path, "wb") as file:
            shutil.copyfileobj(self.body, file)
        # The disk's own clock is too coarse to give two quick writes different ETags.
        now = time.time_ns()
        os.utime(path, ns=(now, now))
        self.reply(201, tag=etag(path))

    def delete(self, path):
        shutil.rmtree(path) if os.path.isdir(path) else os.remove(path)
        self.reply(200)

    def mkcol(self, path):
        if os.path.exists(path):
            return self.reply(405)
        os.mkdir(path)
        self.reply(201)

    def move(self, path):
        target = self.file_for(self.headers["Destination"])
        if os.path.exists(target):
            return self.reply(412)
        if not os.path.isdir(os.path.dirname(target)):
            return self.reply(409)
        os.rename(path, target)
        self.reply(201)


class Server(http.server.ThreadingHTTPServer):
    request_queue_size = 64

    def __init__(self, folder, port):
        super().__init__(("127.0.0.1", port), Handler)
        self.folder = os.path.abspath(folder)
        self.lock = threading.Lock()
        self.methods = []


if __name__ == "__main__":
    Server(sys.argv[1], int(sys.argv[2])).serve_forever()

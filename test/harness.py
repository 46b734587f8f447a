"""Starts the built server for a script, and talks to it."""
import contextlib
import json
import os
import socket
import subprocess

PORT = int(os.environ["PORT"])


@contextlib.contextmanager
def server():
    command = [os.environ["PROGRAM"], "--listen", f"127.0.0.1:{PORT}"]
    with subprocess.Popen(command, stdout=subprocess.PIPE) as process:
        try:
            assert process.stdout.readline().startswith(b"listening"), "the server didn't start"
            yield process
            process.terminate()
            assert process.wait(10) == 0, "the server didn't stop cleanly"
        finally:
            process.kill()


class Client:
    def __init__(self):
        self.socket = socket.create_connection(("127.0.0.1", PORT), timeout=60)
        self.lines = self.socket.makefile("rb")

    def send(self, id, call, params):
        self.socket.sendall(json.dumps({"id": id, "call": call, "params": params}).encode() + b"\n")

    def receive(self):
        return json.loads(self.lines.readline())

    def call(self, call, params):
        self.send(0, call, params)
        return self.receive()

    def close(self):
        self.lines.close()
        self.socket.close()

"""Starts the built server and talks to it, for the scripts in test/ and slow/.

Those run in an empty folder, with PROGRAM and PORT set.
"""
import json
import os
import socket
import subprocess
import tarfile
import tempfile
from contextlib import contextmanager
from pathlib import Path

PORT = int(os.environ["PORT"])


def token(role):
    return f"the-test-token-of-a-{role}"


ACCOUNTS = {"TUTORS": "marta:" + token("tutor"), "STUDENTS": "class:" + token("student")}


def request(method, **params):
    return {"jsonrpc": "2.0", "id": 1, "method": method, "params": params}


class Client:
    def __init__(self, role):
        self.stream = socket.create_connection(("127.0.0.1", PORT), timeout=120).makefile("rwb")
        assert self.call("sign_in", role=role, token=token(role))

    def send(self, message):
        self.stream.write(json.dumps(message, ensure_ascii=False).encode() + b"\n")
        self.stream.flush()

    def receive(self):
        return json.loads(self.stream.readline())

    def call(self, method, **params):
        self.send(request(method, **params))
        response = self.receive()
        assert "result" in response, response
        return response["result"]

    def batch(self, requests):
        self.send(requests)
        return [response["result"] for response in self.receive()]

    def mark(self, exercise, answers):
        return self.batch([request("mark", exercise=exercise, answer=answer) for answer in answers])

    def refer(self, exercise, wordings):
        """Sends answers that have to wait, and returns their questions' ids."""
        return [mark["question"] for mark in self.mark(exercise, wordings)]

    def rule(self, questions, accept):
        rulings = [request("rule", question=question, accept=accept) for question in questions]
        assert self.batch(rulings) == [True] * len(questions)


def apply_corrections(mark):
    """Follows README.md, as a client would."""
    removed = {each.get("remove") for each in mark["corrections"]}
    inserts = [each["insert"] for each in mark["corrections"] if "insert" in each]
    words = []
    for at in range(len(mark["words"]) + 1):
        words += [insert["word"] for insert in inserts if insert["before"] == at]
        if at not in removed:
            words += mark["words"][at : at + 1]
    assert words == mark["nearest"]
    return " ".join(words)


@contextmanager
def running_server(fixture=None, accounts=ACCOUNTS):
    """Each server has its own data folder, which is empty or else comes from test/fixtures."""
    command = [os.path.abspath(os.environ["PROGRAM"]), "--listen", f"127.0.0.1:{PORT}"]
    with tempfile.TemporaryDirectory(dir=".") as folder:
        if fixture:
            with tarfile.open(Path(__file__).parent / "fixtures" / f"{fixture}.tar.xz") as archive:
                archive.extractall(folder)
        server = subprocess.Popen(command, cwd=folder, env=os.environ | accounts, stdout=subprocess.PIPE)
        try:
            assert server.stdout.readline().startswith(b"listening")
            yield
            server.terminate()
            assert server.wait(20) == 0
        finally:
            server.kill()
            server.wait()

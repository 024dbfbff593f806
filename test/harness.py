"""What the scripts here share. They run the built program with real checkers, signals and sockets."""
import os
import subprocess
import tempfile
import threading
import unittest
from pathlib import Path

import fake_service

# Each chapter is a shell script that plays its own checker. This one starts a process that ignores
# SIGTERM, and records its id.
HANGS = """sh -c 'trap "" TERM; echo $$ > pid.new; mv pid.new pid; exec sleep 100' & wait"""
AWAITS_PID = "until [ -e pid ]; do sleep 0.05; done"


class DeliveryTest(unittest.TestCase):
    """Gives each test an empty folder and a fake service of its own."""

    def setUp(self):
        self.folder = Path(self.enterContext(tempfile.TemporaryDirectory(dir=".")))
        self.service = self.enterContext(fake_service.Service(0))
        threading.Thread(target=self.service.serve_forever, daemon=True).start()
        self.addCleanup(self.service.shutdown)

    def start(self, chapters, *options, check="sh", stderr=subprocess.PIPE):
        names = [f"{index + 1}.md" for index in range(len(chapters))]
        for name, text in zip(names, chapters):
            (self.folder / name).write_bytes(text if isinstance(text, bytes) else text.encode())

        words = [os.environ["PROGRAM"], "--book", "tale", "--check", check, *options, *names]
        return self.spawn(words, stderr)

    def start_in_shell(self, script):
        """Runs a shell script, in which `deliver` is the command with its --book."""
        return self.spawn(["sh", "-c", f'deliver() {{ "$PROGRAM" --book tale "$@"; }}; {script}'])

    def spawn(self, words, stderr=subprocess.PIPE):
        url = f"http://127.0.0.1:{self.service.server_port}"
        process = subprocess.Popen(
            words,
            cwd=self.folder,
            env={**os.environ, "PUBLISH_URL": url, "PUBLISH_TOKEN": fake_service.TOKEN},
            stdout=subprocess.PIPE,
            stderr=stderr,
            text=True,
        )
        self.addCleanup(process.kill)
        return process

    def finish(self, process, code, published):
        report, log = process.communicate(timeout=50)
        self.assertEqual(process.returncode, code, report[-2000:] + (log or "")[-2000:])
        self.assertEqual(len(self.service.books.get("tale", [])), published)
        return report

    def assert_checker_is_gone(self):
        with self.assertRaises(ProcessLookupError):
            os.kill(int((self.folder / "pid").read_text()), 0)

#!/usr/bin/env python3
"""Types README.md's examples in order on a new server, and expects each reply as it's shown.

The test runner sets PROGRAM and PORT.
"""
import os
import re
import socket
import subprocess
import textwrap
from pathlib import Path

readme = (Path(__file__).parent.parent / "README.md").read_text(encoding="utf-8")
examples = re.findall(r"^    > (.*\n)((?:      .*\n)*    (?:OK|ERR) .*\n)", readme, re.MULTILINE)
assert len(examples) == readme.count("\n    > ") > 0

port = os.environ["PORT"]
server = subprocess.Popen([os.environ["PROGRAM"], "--port", port], stdout=subprocess.PIPE)
try:
    assert server.stdout.readline().startswith(b"listening")
    connection = socket.create_connection(("127.0.0.1", int(port)), timeout=60)
    connection.sendall("".join(command for command, _ in examples).encode())
    replies = connection.makefile(encoding="utf-8")
    for command, shown in examples:
        reply = ""
        while (line := replies.readline()).startswith(" "):
            reply += line
        assert reply + line == textwrap.dedent(shown), f"{command}gave:\n{reply}{line}"
finally:
    server.terminate()
assert server.wait(30) == 0

#!/bin/bash
# Checks the built server: an edit survives a kill, a web page's request runs no command, and
# SIGTERM stops it cleanly. The test runner sets PROGRAM and PORT.
set -e
trap 'kill "$pid" 2> /dev/null || true' EXIT

connect() { exec 3<> "/dev/tcp/127.0.0.1/$PORT"; }

start_server() {
  "$PROGRAM" --port "$PORT" &
  pid=$!
  for _ in $(seq 300); do
    (connect) 2> /dev/null && break
    sleep 0.1
  done
  connect
}

# Sends the command $1, and exits with an error unless the reply's last line is $2.
expect_reply() {
  printf '%s\n' "$1" >&3
  while IFS= read -r -t 30 line <&3 && [[ $line == ' '* ]]; do :; done
  [ "$line" = "$2" ] || { echo "$1 gave: $line"; exit 1; }
}

start_server
expect_reply 'junction village' 'OK junction village'

kill -9 "$pid"
wait "$pid" 2> /dev/null || true
start_server

# The server closes this connection early, so both the write and the read may fail.
(printf 'POST / HTTP/1.1\r\nHost: a\r\n\r\njunction forged\n' >&3) 2> /dev/null || true
cat <&3 > /dev/null 2>&1 || true
connect
expect_reply 'junctions' 'OK 1 junction'

kill "$pid"
wait "$pid"

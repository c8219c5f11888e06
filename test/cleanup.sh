#!/bin/bash
# Checks that real services are all stopped, however a start ends.
set -eu

# This leaves a daemon behind, in a session of its own. It fails if the last one is still running.
cat > daemonize.sh <<'END'
if [ -f daemon.pid ] && kill -0 "$(cat daemon.pid)"; then exit 9; fi
setsid sleep 60 &
echo $! > daemon.pid
sleep 0.1
END

# The screen runs the given shell line, once the daemon and an ordinary server are up.
write_services() {
  cat > services.json <<END
{"screen": "screen", "services": [
  {"name": "daemon", "command": ["sh", "daemonize.sh"], "ready": "exit"},
  {"name": "server", "ready": {"prints": "up"},
    "command": ["sh", "-c", "sleep 60 & echo \$! > worker.pid; echo up; wait"]},
  {"name": "screen", "command": ["sh", "-c", "$1"], "after": ["daemon", "server"], "ready": "exit"}
]}
END
}

expect_clean_exit() {
  write_services "$2"
  code=0
  "$PROGRAM" services.json > out 2> err || code=$?
  if [ "$code" != "$1" ]; then echo "$2: expected code $1, but got $code: $(cat err)"; exit 1; fi
  if [ "$code" != 0 ] && [ -s out ]; then echo "$2: a failed start was reported"; exit 1; fi
  for file in daemon.pid worker.pid; do
    if kill -0 "$(cat $file)" 2> /dev/null; then echo "$2: $file is still running"; exit 1; fi
    rm $file
  done
}

expect_clean_exit 0 'true'
expect_clean_exit 1 'exit 3'
expect_clean_exit 1 'kill -KILL $$'
grep -q 'screen was killed by signal 9' err
expect_clean_exit 143 'kill -TERM $PPID; sleep 60'

# The reader here is a child of the profiler's process, but it isn't a leftover.
write_services 'true'
(exec "$PROGRAM" services.json > >(cat)) | cat > out
grep -q '^screen was ready' out

# Runs one daemon at a time in the background, with its input held open. It needs common.sh.

mkfifo $out/input.fifo

# Takes a file for standard output, and a command that runs the daemon. Opens its input as
# descriptor 3. Hangups aren't ignored, even if this script ignores them.
start() {
  output=$1
  shift
  env --default-signal=HUP "$@" < $out/input.fifo > "$output" 2> $out/complaints.txt &
  daemon=$!
  exec 3> $out/input.fifo
}

# Waits until a command succeeds. After 20 seconds it kills the daemon, and fails.
wait_until() {
  for _ in $(seq 2000); do
    if "$@"; then return; fi
    sleep 0.01
  done
  kill -KILL $daemon || true
  fail "gave up waiting until: $*"
}

has_ended() { ! grep -qs '(daemon) [^Z]' /proc/$daemon/stat; }
has_read_all() { grep -qs '(daemon) S' /proc/$daemon/stat; }

# Sends the signal $1, and requires the exit code $2.
stop() {
  echo "sending SIG$1"
  kill -"$1" $daemon
  wait_until has_ended
  expect_exit "$2" wait $daemon
  exec 3>&-
}

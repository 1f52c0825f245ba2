#!/bin/sh
# Stops the built daemon by a signal, while its input is still open.
set -e

# Scripts run side by side, so this one has its own build.
out=dist/stop
stet build --lib c thinner.stet -o $out
for name in daemon reporter; do
  cc -O2 -Wall -Wextra -Werror -iquote $out hosts/c/$name.c $out/libthinner.a -o $out/$name
done
rm -f $out/*.fifo
mkfifo $out/input.fifo $out/output.fifo

# Starts the daemon, which stores its points in $1, and opens its input as descriptor 3. Any other
# arguments are a command to run it by. Hangups aren't ignored, even if this script ignores them.
start() {
  stored=$1
  shift
  env --default-signal=HUP "$@" $out/daemon < $out/input.fifo > "$stored" 2> $out/errors.txt &
  daemon=$!
  exec 3> $out/input.fifo
}

# Waits until a command succeeds. After 20 seconds it kills the daemon, and fails.
wait_until() {
  for _ in $(seq 2000); do
    if "$@"; then return; fi
    sleep 0.01
  done
  kill -KILL $daemon
  echo "gave up waiting until: $*"
  exit 1
}

has_ended() { ! grep -qs '(daemon) [^Z]' /proc/$daemon/stat; }
has_read_all() { grep -qs '(daemon) S' /proc/$daemon/stat; }

# Sends the signal $1, and requires the exit code $2.
stop() {
  kill -"$1" $daemon
  wait_until has_ended
  status=0
  wait $daemon || status=$?
  exec 3>&-
  test $status = "$2" || { echo "after SIG$1, the exit code was $status"; exit 1; }
}

for signal in TERM INT HUP; do
  # The pending trend and the largest errors are stored.
  start $out/stored.txt
  awk 'BEGIN { for (t = 0; t < 3000; t++) print "vliet", t, -420 + int(t / 100), 0, 0 }' >&3
  wait_until has_read_all
  stop $signal 0
  diff /dev/null $out/errors.txt
  diff - $out/stored.txt <<'END'
vliet 0 -420 0 0 move
# schie: largest error 0.000 mm
vliet 2999 -391 0 0 line 0
# vliet: largest error 0.958 mm
END

  # The largest errors are stored even if no reading came.
  start $out/stored.txt
  wait_until has_read_all
  stop $signal 0
  diff /dev/null $out/errors.txt
  diff - $out/stored.txt <<'END'
# schie: largest error 0.000 mm
# vliet: largest error 0.000 mm
END

  # Part of a line isn't taken for a pump switch.
  start $out/stored.txt
  printf 'vliet 0 -420 0 12\nvliet 1 -420 0 12\nvliet 2 -420 0 1' >&3
  wait_until has_read_all
  stop $signal 1
  echo 'line 3: cut short, or holds a zero byte' | diff - $out/errors.txt
  diff - $out/stored.txt <<'END'
vliet 0 -420 0 12 move
# schie: largest error 0.000 mm
vliet 1 -420 0 12 line 0
# vliet: largest error 0.000 mm
END

  # Storage takes the first point, and then goes away.
  start $out/output.fifo
  printf 'vliet 0 -420 0 0\nvliet 1 -419 0 0\nvliet 2 -418 0 0\n' >&3
  timeout 20 head -n 1 $out/output.fifo > $out/stored.txt
  wait_until has_read_all
  stop $signal 1
  grep -q 'store all the points' $out/errors.txt
  echo 'vliet 0 -420 0 0 move' | diff - $out/stored.txt
done

# Under nohup it takes the readings that follow a hangup, and SIGTERM still stops it.
start $out/stored.txt nohup
echo 'vliet 0 -420 0 0' >&3
wait_until has_read_all
kill -HUP $daemon
echo 'vliet 1 -419 0 0' >&3
wait_until has_read_all
stop TERM 0
diff - $out/stored.txt <<'END'
vliet 0 -420 0 0 move
# schie: largest error 0.000 mm
vliet 1 -419 0 0 line 0
# vliet: largest error 0.000 mm
END

# Takes the end of a period from 0, and how many of its seconds have no level.
expect_absent() {
  $out/reporter vliet 0 "$1" "$1" 1 < $out/stored.txt | grep -q " $2 with no level"
}

# A running daemon's points lack up to 3,599 readings, until one more comes or it's stopped.
for step in 1 5; do
  start $out/stored.txt
  seq 0 3599 | awk -v step=$step '{ print "vliet", step * $1, -420 + int($1 / 20), 0, 0 }' >&3
  wait_until has_read_all
  expect_absent $((3599 * step + 1)) $((3599 * step))
  echo "vliet $((3600 * step)) -240 0 0" >&3
  wait_until expect_absent $((3600 * step + 1)) 0

  echo "vliet $((3601 * step)) -240 0 0" >&3
  wait_until has_read_all
  expect_absent $((3601 * step + 1)) $step
  stop TERM 0
  expect_absent $((3601 * step + 1)) 0
done

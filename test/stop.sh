#!/bin/sh
# Stops the sample daemon by a signal or a closed terminal, while its input is still open.
. test/helpers/common.sh
. test/helpers/background.sh

build daemon stop_test
mkfifo $out/output.fifo

for signal in TERM INT HUP; do
  # The pending trend and the largest errors are stored.
  start $out/stored.txt $out/daemon
  awk 'BEGIN { for (t = 0; t < 3000; t++) print "vliet", t, -420 + int(t / 100), 0, 0 }' >&3
  wait_until has_read_all
  stop $signal 0
  diff /dev/null $out/complaints.txt
  diff - $out/stored.txt <<'END'
vliet 0 -420 0 0 move
# schie: largest error 0.000 mm
vliet 2999 -391 0 0 line 0
# vliet: largest error 0.958 mm
END

  # A daemon that's given a file stores them there, and prints nothing.
  start $out/printed.txt $out/daemon $out/$signal.txt
  seq 0 99 | sed 's/.*/vliet & -420 0 0/' >&3
  wait_until has_read_all
  stop $signal 0
  diff /dev/null $out/printed.txt
  diff /dev/null $out/complaints.txt
  diff - $out/$signal.txt <<'END'
vliet 0 -420 0 0 move
# schie: largest error 0.000 mm
vliet 99 -420 0 0 line 0
# vliet: largest error 0.000 mm
END

  # The largest errors are stored even if no reading came.
  start $out/stored.txt $out/daemon
  wait_until has_read_all
  stop $signal 0
  diff /dev/null $out/complaints.txt
  diff - $out/stored.txt <<'END'
# schie: largest error 0.000 mm
# vliet: largest error 0.000 mm
END

  # Part of a line isn't taken for a pump switch.
  start $out/stored.txt $out/daemon
  printf 'vliet 0 -420 0 12\nvliet 1 -420 0 12\nvliet 2 -420 0 1' >&3
  wait_until has_read_all
  stop $signal 1
  echo 'line 3: cut short, or holds a zero byte' | diff - $out/complaints.txt
  diff - $out/stored.txt <<'END'
vliet 0 -420 0 12 move
# schie: largest error 0.000 mm
vliet 1 -420 0 12 line 0
# vliet: largest error 0.000 mm
END

  # Storage takes the first point, and then goes away.
  start $out/output.fifo $out/daemon
  printf 'vliet 0 -420 0 0\nvliet 1 -419 0 0\nvliet 2 -418 0 0\n' >&3
  timeout 20 head -n 1 $out/output.fifo > $out/stored.txt
  wait_until has_read_all
  stop $signal 1
  grep -q 'store all the points' $out/complaints.txt
  echo 'vliet 0 -420 0 0 move' | diff - $out/stored.txt
done

# Under nohup it takes the readings that follow a hangup, and SIGTERM still stops it.
start $out/stored.txt nohup $out/daemon
echo 'vliet 0 -420 0 0' >&3
wait_until has_read_all
kill -HUP $daemon
echo 'vliet 1 -419 0 0' >&3
wait_until has_read_all
stop TERM 0
diff - $out/stored.txt <<'END'
vliet 0 -420 0 0 move
# schie: largest error 0.000 mm
vliet 1 -419 0 0 line 0
# vliet: largest error 0.000 mm
END

# It's stopped at each byte of its input and its output, and its terminal is closed.
$out/stop_test

#!/bin/sh
# Checks what the sample daemon stores, from sound input and when its input or its storage fails.
. test/helpers/common.sh

build daemon reporter daemon_test

$out/daemon < hosts/c/sample.txt > $out/stored.txt
diff - $out/stored.txt <<'END'
schie 0 -340 0 0 move
vliet 0 -420 0 0 move
schie 9 -303 0 0 line 0
schie 10 -299 0 0 line 9
schie 13 -293 0 0 line 10
schie 14 -293 0 1 line 13
schie 17 -296 0 1 line 14
schie 18 - 0 1 move
schie 21 - 0 1 move
schie 22 -310 1 1 move
vliet 4 -419 0 0 line 0
vliet 23 -419 0 0 move
schie 24 -313 1 1 line 22
schie 25 -314 0 1 move
schie 27 -317 0 1 line 25
# schie: largest error 0.889 mm
vliet 27 -423 0 0 line 23
# vliet: largest error 4.000 mm
END

# Takes a gauge, and then a time and a level for each reading, which has no flags and no pumps.
thin() {
  gauge=$1
  shift
  printf "$gauge %s %s 0 0\n" "$@" | $out/daemon > $out/stored.txt
}

# Takes that gauge's stored times and joins, as in "0 move, 2 line 0", and its largest error.
expect_points() {
  points=$(grep -v '^#' $out/stored.txt | cut -d ' ' -f 2,6- | paste -s -d , - | sed 's/,/, /g')
  test "$points" = "$1" || fail "the points were $points, and not $1"
  grep -qxF "# $gauge: largest error $2 mm" $out/stored.txt || fail "the error wasn't $2 mm"
}

# Both sides of a crossing of schie's low warning level are kept.
thin schie 0 -545 1 -547 2 -549 3 -551 4 -553 5 -555
expect_points '0 move, 2 line 0, 3 line 2, 5 line 3' 0.000
$out/reporter schie 0 6 6 1 -550 < $out/stored.txt > $out/printed.txt
diff - $out/printed.txt <<'END'
schie from 0 to 6
  seconds: 6 good, 0 flagged, 0 with no level
  mm: lowest -555.000, highest -545.000, mean -550.000
  level -550: 3 s above, 3 s below
END

# The tight tolerance reaches 20 mm to each side of that level, and no further.
thin schie 0 -527 1 -530 2 -527
expect_points '0 move, 1 line 0, 2 line 1' 0.000
thin schie 0 -573 1 -570 2 -573
expect_points '0 move, 1 line 0, 2 line 1' 0.000
thin schie 0 -526 1 -529 2 -526
expect_points '0 move, 2 line 0' 3.000
thin schie 0 -574 1 -571 2 -574
expect_points '0 move, 2 line 0' 3.000

# A line of vliet's may pass 10 mm from a reading and bridge 5 seconds, and no more.
thin vliet 0 -420 5 -410 10 -420 16 -420
expect_points '0 move, 10 line 0, 16 move' 10.000
thin vliet 0 -420 5 -409 10 -420 16 -420
expect_points '0 move, 5 line 0, 10 line 5, 16 move' 0.000

# Two hours of jumps take three points if they have flag 1. With all the other flags, each is kept.
jumps() {
  awk -v gauge="$1" -v quality="$2" 'BEGIN {
    for (time = 0; time < 7200; time++) print gauge, time, time % 2 ? -470 : -370, quality, 0
  }' | $out/daemon > $out/stored.txt
}

for gauge in schie vliet; do
  jumps $gauge 1
  grep -v '^#' $out/stored.txt > $out/points.txt
  diff - $out/points.txt <<END
$gauge 0 -370 1 0 move
$gauge 3600 -370 1 0 line 0
$gauge 7199 -470 1 0 line 3600
END
  grep -qxF "# $gauge: largest error 0.000 mm" $out/stored.txt

  jumps $gauge 4294967294
  test "$(grep -c "^$gauge " $out/stored.txt)" = 7200
done

# Bad lines are reported, and the good ones around them are still stored.
expect_exit 1 $out/daemon > $out/stored.txt 2>&1 <<'END'
vliet 5 1 0 0
vliet 5 2 0 0
vliet 6 2147483648 0 0
amstel 6 1 0 0

vliet 6 3 0 0
END
diff - $out/stored.txt <<'END'
vliet 5 1 0 0 move
line 2: not later than the reading before
line 3: not a reading of a known gauge
line 4: not a reading of a known gauge
line 5: not a reading of a known gauge
# schie: largest error 0.000 mm
vliet 6 3 0 0 line 5
# vliet: largest error 0.000 mm
END

# A reading may have any blanks, a plus sign and leading zeros. It mayn't have hex or another word.
printf '%b\n' 'vliet\t+0\t-0420 0 0\r' '  vliet  1 -420 0 0 \r' 'vliet 2 -420 0x1 0' \
  'vliet 3 -420 0 0 move' '# note' | expect_exit 1 $out/daemon > $out/stored.txt 2> $out/errors.txt
diff - $out/stored.txt <<'END'
vliet 0 -420 0 0 move
# schie: largest error 0.000 mm
vliet 1 -420 0 0 line 0
# vliet: largest error 0.000 mm
END
printf 'line %s: not a reading of a known gauge\n' 3 4 5 | diff - $out/errors.txt

# Damaged lines are reported. Zero bytes run into a crossing, and the last line is cut from pumps 12
# to 1.
printf 'schie 0 -400 0 12\nschie 1 -400 0 12\000\000schie 2 -200 0 12\nschie 3 -400 0 1' \
  | expect_exit 1 $out/daemon > $out/stored.txt 2>&1
diff - $out/stored.txt <<'END'
schie 0 -400 0 12 move
line 2: cut short, or holds a zero byte
line 3: cut short, or holds a zero byte
# schie: largest error 0.000 mm
# vliet: largest error 0.000 mm
END

# One wrong time doesn't hide the true readings after it, or the crossing between them.
expect_exit 1 $out/daemon > $out/stored.txt 2> $out/errors.txt <<'END'
schie 100 -310 0 0
schie 99999999999 -310 0 0
schie 102 -305 0 0
schie 103 -295 0 0
END
diff - $out/stored.txt <<'END'
schie 100 -310 0 0 move
schie 102 -305 0 0 line 100
schie 103 -295 0 0 line 102
# schie: largest error 0.000 mm
# vliet: largest error 0.000 mm
END
echo 'line 2: too far in the future' | diff - $out/errors.txt

# A daemon's input never ends, so it can't wait until then to say that the disk is full.
awk 'BEGIN { for (time = 0; ; time++) print "vliet", time, 0, 0, 0 }' \
  | expect_exit 1 timeout 20 $out/daemon > /dev/full 2> $out/errors.txt
grep -q 'store all the points' $out/errors.txt

# Nor does it die without a word when its file reaches a size limit.
awk 'BEGIN { for (time = 0; ; time++) print "vliet", time, 0, 0, 0 }' \
  | (ulimit -f 1 && expect_exit 1 timeout 20 $out/daemon > $out/stored.txt 2> $out/errors.txt)
grep -q 'store all the points' $out/errors.txt

# Its streams fail or are damaged at each byte in turn, and its clock is set.
$out/daemon_test $out/unreadable.txt

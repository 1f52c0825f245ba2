#!/bin/sh
# Runs the sample daemon on a file that other runs have stored in, or still do.
. test/helpers/common.sh
. test/helpers/background.sh

build daemon reporter
compile daemon_with_fixed_clock hosts/c/daemon.c test/c/fixed_clock.c
file=$out/stored.txt

readings() { seq "$@" | sed 's/.*/vliet & -420 0 0/'; }

# Takes the exit code and the arguments. Nothing may be printed on standard output.
run() {
  code=$1
  shift
  expect_exit "$code" timeout 20 $out/daemon "$@" > $out/printed.txt 2> $out/errors.txt
  diff /dev/null $out/printed.txt
}

# A reading is sent again after a restart.
readings 0 99 | run 0 $file
readings 99 199 | run 1 $file
echo 'line 1: not later than the reading before' | diff - $out/errors.txt
grep -v '^#' $file > $out/points.txt
diff - $out/points.txt <<'END'
vliet 0 -420 0 0 move
vliet 99 -420 0 0 line 0
vliet 100 -420 0 0 move
vliet 199 -420 0 0 line 100
END
$out/reporter vliet 0 200 200 1 < $file | grep -q 'seconds: 200 good'

# Takes the clock's time and the exit code, and runs the daemon on the file.
run_at() {
  expect_exit "$2" env FIXED_CLOCK="$1" $out/daemon_with_fixed_clock $file \
    > $out/printed.txt 2> $out/errors.txt
  diff /dev/null $out/printed.txt
}

# A wrong time that was believed still holds its own gauge back after a restart, and no other.
rm $file
printf 'schie %s -400 0 0\n' 1799999998 1799999999 1800000050 | run_at 1800000000 0
diff /dev/null $out/errors.txt
run_at 1800000000 1 <<'END'
schie 1800000000 -400 0 0
vliet 1800000000 -420 0 0
schie 1800000051 -400 0 0
END
echo 'line 1: not later than the reading before' | diff - $out/errors.txt

# Once the clock is set back, a stored time can be too far ahead as well, which comes first.
echo 'schie 1800000051 -400 0 0' | run_at 1799999900 1
echo 'line 1: too far in the future' | diff - $out/errors.txt

# Those three runs leave points that are in order, so both gauges can be reported on.
grep -v '^#' $file > $out/points.txt
diff - $out/points.txt <<'END'
schie 1799999998 -400 0 0 move
schie 1799999999 -400 0 0 line 1799999998
schie 1800000050 -400 0 0 move
vliet 1800000000 -420 0 0 move
schie 1800000051 -400 0 0 move
END
for gauge in schie vliet; do
  $out/reporter $gauge 1799999998 1800000052 60 1 < $file > /dev/null
done

# The file has rubbish in it, and an unfinished last line.
printf 'vliet 5 -420 0 0 move\nrubbish\nvliet 9 -420 0 0 line' > $file
readings 9 10 | run 1 $file
echo 'line 1: not later than the reading before' | diff - $out/errors.txt
diff - $file <<'END'
vliet 5 -420 0 0 move
rubbish
vliet 9 -420 0 0 line
vliet 10 -420 0 0 move
# schie: largest error 0.000 mm
# vliet: largest error 0.000 mm
END

# The last line was cut from "line 10" to "line 1". Only that line's join is lost.
printf 'vliet 0 -420 0 0 move\nvliet 10 -420 0 0 line\nvliet 20 -420 0 0 line 1' > $file
readings 21 22 | run 0 $file
diff - $file <<'END'
vliet 0 -420 0 0 move
vliet 10 -420 0 0 line
vliet 20 -420 0 0 line 1
vliet 21 -420 0 0 move
# schie: largest error 0.000 mm
vliet 22 -420 0 0 line 21
# vliet: largest error 0.000 mm
END
$out/reporter vliet 0 23 23 1 < $file > $out/printed.txt 2> $out/errors.txt
grep -qxF '  seconds: 14 good, 0 flagged, 9 with no level' $out/printed.txt
echo "line 3: taken as a move, since its start isn't the gauge's point before" \
  | diff - $out/errors.txt

# A second daemon is started before the first has stopped.
rm $file
start /dev/null $out/daemon $file
readings 0 9 >&3
wait_until test -s $file
readings 100 100 | run 1 $file
grep -q 'in use' $out/errors.txt
echo 'vliet 0 -420 0 0 move' | diff - $file

# The first goes on. Once it's killed, the file is free.
readings 20 20 >&3
wait_until grep -q '^vliet 20 ' $file
stop KILL 137
readings 100 100 | run 0 $file
diff - $file <<'END'
vliet 0 -420 0 0 move
vliet 9 -420 0 0 line 0
vliet 20 -420 0 0 move
vliet 100 -420 0 0 move
# schie: largest error 0.000 mm
# vliet: largest error 0.000 mm
END

readings 0 9 | run 1 $out/no_folder/stored.txt
grep -q 'no_folder/stored.txt' $out/errors.txt
test ! -e $out/no_folder

# What can't be read back is no place to store.
for path in $out $out/input.fifo /dev/null; do
  readings 0 9 | run 1 $path
  grep -q "^$path: " $out/errors.txt
done

cp $file $out/expected.txt
readings 200 209 | run 2 $file $file
grep -q '^usage' $out/errors.txt
diff $out/expected.txt $file

# None of these lines is a point of vliet's, so even the earliest time is taken, but only once.
printf '%b\n' 'vliet 9 0 0 0 move\0' 'vliet 9 0 0 0 move 5' 'vliet 9 0 0 0 line x' 'vliet 9 0 0 0' \
  '# vliet 9 0 0 0 move' '' 'amstel 9 0 0 0 move' > $file
echo 'vliet -9223372036854775808 0 0 0' | run 0 $file
echo 'vliet -9223372036854775808 0 0 0' | run 1 $file

# The file doesn't stand in for a standard stream that was left closed.
rm $file
readings 0 0 | $out/daemon $file >&-
readings 0 1 | expect_exit 1 $out/daemon $file 2>&-
run 1 $file <&-
echo "couldn't read all the readings, or store all the points" | diff - $out/errors.txt
grep -v '^# .*: largest error' $file > $out/points.txt
printf 'vliet %s -420 0 0 move\n' 0 1 | diff - $out/points.txt

# A failed write stops the daemon, and the next run goes on from the part that was stored.
readings 10 10 9999 | (ulimit -f 1 && run 1 $file)
grep -q 'store all the points' $out/errors.txt
readings 10 10 9999 | run 1 $file
grep -x 'vliet [0-9]* -420 0 0 move' $file > $out/points.txt
{ readings 0 1; readings 10 10 9999; } | sed 's/$/ move/' | diff - $out/points.txt

# A restart on a million points.
readings 0 10 9999990 | sed 's/$/ move/' > $file
readings 9999990 9999991 | run 1 $file
echo 'line 1: not later than the reading before' | diff - $out/errors.txt
test "$(wc -l < $file)" = 1000003

# Takes a seed and the earliest time. Draws readings of both gauges, whose times may go back.
draw_readings() {
  awk -v seed="$1" -v time="$2" 'BEGIN {
    srand(seed)
    for (count = int(rand() * 30); count > 0; count--) {
      time += int(rand() * 8) - 2
      print rand() < 0.5 ? "schie" : "vliet", time, rand() < 0.1 ? "-" : -int(rand() * 400), 0, 0
    }
  }'
}

point='^(schie|vliet) -?[0-9]+ (-|-?[0-9]+) [0-9]+ [0-9]+ (move|line|line |line -?[0-9]+)$'

# Fails unless each gauge's points in the file are in order.
check_order() {
  grep -E "$point" $file | awk '
    $1 in latest && $2 <= latest[$1] { print "out of order:", $0; exit 1 }
    { latest[$1] = $2 }'
}

# Runs the daemon on the file and input.txt. The file has to keep what it had, and gain what a first
# run would store of just the readings that are later than all of their gauge's points.
check_restart() {
  awk 1 $file > $out/expected.txt
  grep -E "$point" $file | cat - $out/input.txt | awk '
    NF > 5 && (!($1 in latest) || $2 > latest[$1]) { latest[$1] = $2 }
    NF == 5 { print ($1 in latest && $2 <= latest[$1]) ? "too early" : $0 }' > $out/later.txt
  expected_status=0
  $out/daemon < $out/later.txt >> $out/expected.txt 2> $out/refusals.txt || expected_status=$?

  run $expected_status $file < $out/input.txt
  diff $out/expected.txt $file
  sed 's/:.*/: not later than the reading before/' $out/refusals.txt | diff - $out/errors.txt
}

# Runs follow each other with times that overlap, and some are cut off as by a power cut.
for seed in $(seq 200); do
  echo "seed $seed"
  if [ $((seed % 5)) = 1 ]; then : > $file; fi
  draw_readings $seed $(((seed - 1) % 5 * 20 - 40)) > $out/input.txt
  check_restart
  check_order
  truncate -s -$((seed % 2 * seed)) $file
done

# The file stops at each byte in turn. Its points aren't in order, as after an unguarded restart.
cat > $out/old.txt <<'END'
vliet -12 -420 0 0 move
schie 11 -400 0 0 move
vliet 14 - 0 0 move
# vliet: largest error 0.000 mm
schie 15 -400 0 0 line 11
schie 13 -400 0 0 move
vliet 12 -420 0 0 move
END
seq -13 16 | awk '{ print "schie", $1, -400, 0, 0; print "vliet", $1, -420, 0, 0 }' > $out/input.txt
for size in $(seq 0 "$(wc -c < $out/old.txt)"); do
  echo "size $size"
  head -c "$size" $out/old.txt > $file
  check_restart
done

# Daemons start at the same moment, with the same times, and reach the file by different names.
# Each that's let in stores its points whole, and the others store nothing.
ln -s stored.txt $out/link.txt
seq 0 499 | awk '{ print "vliet", $1, -420, 0, $1 % 2 }' > $out/input.txt
$out/daemon < $out/input.txt | grep -v '^#' > $out/expected.txt
for round in $(seq 30); do
  echo "round $round"
  rm $file $out/errors.txt
  for name in stored link stored link ./stored ./link; do
    $out/daemon $out/$name.txt < $out/input.txt 2>> $out/errors.txt &
  done
  wait
  grep -v '^#' $file | diff $out/expected.txt -
  test $(($(grep -c '^# vliet' $file) + $(grep -c 'in use' $out/errors.txt))) = 6
done

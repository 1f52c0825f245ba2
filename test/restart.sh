#!/bin/sh
# Runs the sample daemon on a file that other runs have stored in, or still do.
set -e

# Scripts run side by side, so this one has its own build.
out=dist/restart
stet build --lib c thinner.stet -o $out
for name in daemon reporter; do
  cc -O2 -Wall -Wextra -Werror -iquote $out hosts/c/$name.c $out/libthinner.a -o $out/$name
done
rm -f $out/*.txt $out/*.fifo
file=$out/stored.txt

readings() { seq "$@" | sed 's/.*/vliet & -420 0 0/'; }

# Takes the exit code and the arguments. Nothing may be printed on standard output.
run() {
  code=$1 status=0
  shift
  timeout 20 $out/daemon "$@" > $out/printed.txt 2> $out/errors.txt || status=$?
  diff /dev/null $out/printed.txt
  test $status = "$code" || { echo "the exit code was $status"; exit 1; }
}

# A reading is sent again after a restart.
readings 0 99 | run 0 $file
readings 99 199 | run 1 $file
echo 'line 1: not later than the reading before' | diff - $out/errors.txt
grep -v '^#' $file > $out/points.txt
diff - $out/points.txt <<'END'
vliet 0 -420 0 0 move
vliet 99 -420 0 0 line 0
vliet 100 -420 0 0 move
vliet 199 -420 0 0 line 100
END
$out/reporter vliet 0 200 200 1 < $file | grep -q 'seconds: 200 good'

# The file has rubbish in it, and an unfinished last line.
printf 'vliet 5 -420 0 0 move\nrubbish\nvliet 9 -420 0 0 line' > $file
readings 9 10 | run 1 $file
echo 'line 1: not later than the reading before' | diff - $out/errors.txt
diff - $file <<'END'
vliet 5 -420 0 0 move
rubbish
vliet 9 -420 0 0 line
vliet 10 -420 0 0 move
# schie: largest error 0.000 mm
# vliet: largest error 0.000 mm
END

# Waits until a command succeeds, or fails after 20 seconds.
wait_until() {
  for _ in $(seq 2000); do
    if "$@"; then return; fi
    sleep 0.01
  done
  echo "gave up waiting until: $*"
  exit 1
}

# A second daemon is started before the first has stopped.
rm $file
mkfifo $out/input.fifo
$out/daemon $file < $out/input.fifo &
first=$!
exec 3> $out/input.fifo
readings 0 9 >&3
wait_until test -s $file
readings 100 100 | run 1 $file
grep -q 'in use' $out/errors.txt
echo 'vliet 0 -420 0 0 move' | diff - $file

# The first goes on. Once it's killed, the file is free.
readings 20 20 >&3
wait_until grep -q '^vliet 20 ' $file
kill -KILL $first
wait $first || true
exec 3>&-
readings 100 100 | run 0 $file
diff - $file <<'END'
vliet 0 -420 0 0 move
vliet 9 -420 0 0 line 0
vliet 20 -420 0 0 move
vliet 100 -420 0 0 move
# schie: largest error 0.000 mm
# vliet: largest error 0.000 mm
END

readings 0 9 | run 1 $out/no_folder/stored.txt
grep -q 'no_folder/stored.txt' $out/errors.txt
test ! -e $out/no_folder

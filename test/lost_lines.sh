#!/bin/sh
# Runs the sample reporter on what's left of the sample daemon's lines, after some have been lost.
set -e

# Scripts run side by side, so this one has its own build.
out=dist/lost_lines
stet build --lib c thinner.stet -o $out
for name in daemon reporter; do
  cc -O2 -Wall -Wextra -Werror -iquote $out hosts/c/$name.c $out/libthinner.a -o $out/$name
done

# Takes the reporter's arguments. Prints its reports without their levels, and the lines it names.
report() {
  $out/reporter "$@" > $out/printed.txt 2> $out/errors.txt || echo "exit code $?"
  grep -v -e ' from ' -e ' mm: ' $out/printed.txt || true
  cut -d : -f 1 $out/errors.txt
}

# The point after an outage is deleted.
{ seq 0 9; seq 1010 1019; } | sed 's/.*/vliet & -420 0 1/' | $out/daemon > $out/stored.txt
{
  report vliet 0 1020 1020 1 < $out/stored.txt
  sed 3d $out/stored.txt | report vliet 0 1020 1020 1
  tail -n 3 $out/stored.txt | report vliet 0 1020 1020 1
} > $out/summary.txt
diff - $out/summary.txt <<'END'
  seconds: 20 good, 0 flagged, 1000 with no level
  pump 0: ran 20 s, starts 0
  seconds: 11 good, 0 flagged, 1009 with no level
  pump 0: ran 11 s, starts 0
line 4
  seconds: 1 good, 0 flagged, 1019 with no level
  pump 0: ran 1 s, starts 0
END

# The second of three days is left out, which had an outage.
{ seq 0 99999; seq 160000 259199; } | sed 's/.*/vliet & -420 0 0/' | $out/daemon \
  | awk '/^#/ || $2 < 86400 || $2 > 172799' > $out/kept.txt
report vliet 0 259200 86400 1 < $out/kept.txt > $out/summary.txt
diff - $out/summary.txt <<END
  seconds: 82801 good, 0 flagged, 3599 with no level
  seconds: 0 good, 0 flagged, 86400 with no level
  seconds: 84800 good, 0 flagged, 1600 with no level
line $(grep -n '^vliet 174400 ' $out/kept.txt | cut -d : -f 1)
END

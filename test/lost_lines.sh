#!/bin/sh
# Runs the sample reporter on what's left of the sample daemon's lines, after some have been lost.
. test/helpers/common.sh

build daemon reporter

# Takes the reporter's arguments. Prints its reports without their levels, and the lines it names.
report() {
  $out/reporter "$@" > $out/printed.txt 2> $out/errors.txt || echo "exit code $?"
  grep -v -e ' from ' -e ' mm: ' $out/printed.txt || true
  cut -d : -f 1 $out/errors.txt
}

# The point after an outage is deleted.
{ seq 0 9; seq 1010 1019; } | sed 's/.*/vliet & -420 0 1/' | $out/daemon > $out/stored.txt
diff - $out/stored.txt <<'END'
vliet 0 -420 0 1 move
vliet 9 -420 0 1 line 0
vliet 1010 -420 0 1 move
# schie: largest error 0.000 mm
vliet 1019 -420 0 1 line 1010
# vliet: largest error 0.000 mm
END
{
  report vliet 0 1020 1020 1 < $out/stored.txt
  sed 3d $out/stored.txt | report vliet 0 1020 1020 1
  tail -n 3 $out/stored.txt | report vliet 0 1020 1020 1
} > $out/summary.txt
diff - $out/summary.txt <<'END'
  seconds: 20 good, 0 flagged, 1000 with no level
  pump 0: ran 20 s, starts 0
  seconds: 11 good, 0 flagged, 1009 with no level
  pump 0: ran 11 s, starts 0
line 4
  seconds: 1 good, 0 flagged, 1019 with no level
  pump 0: ran 1 s, starts 0
END

# An old file's joins have no times, and are still drawn.
sed 's/line .*/line/' $out/stored.txt | report vliet 0 1020 1020 1 > $out/summary.txt
diff - $out/summary.txt <<'END'
  seconds: 20 good, 0 flagged, 1000 with no level
  pump 0: ran 20 s, starts 0
END

# A malformed join isn't taken for a lost line. Only it is named, even after one that was lost.
for join in 'line x' 'move 0'; do
  sed "2s/line 0/$join/" $out/stored.txt | report vliet 0 1020 1020 1 > $out/summary.txt
  printf 'exit code 1\nline 2\n' | diff - $out/summary.txt
  sed "1d; 3d; \$s/.*/vliet 1020 -420 0 1 $join/" $out/stored.txt \
    | report vliet 0 1020 1020 1 > $out/summary.txt
  printf 'exit code 1\nline 4\n' | diff - $out/summary.txt
done

# The widest start is stored whole, and read back.
printf 'vliet %s -420 0 0\n' -9223372036854775808 -9223372036854775806 | $out/daemon \
  | report vliet -9223372036854775808 -9223372036854775805 3 1 > $out/summary.txt
echo '  seconds: 3 good, 0 flagged, 0 with no level' | diff - $out/summary.txt

# The second of three days is left out, which had an outage.
{ seq 0 99999; seq 160000 259199; } | sed 's/.*/vliet & -420 0 0/' | $out/daemon \
  | awk '/^#/ || $2 < 86400 || $2 > 172799' > $out/kept.txt
report vliet 0 259200 86400 1 < $out/kept.txt > $out/summary.txt
diff - $out/summary.txt <<END
  seconds: 82801 good, 0 flagged, 3599 with no level
  seconds: 0 good, 0 flagged, 86400 with no level
  seconds: 84800 good, 0 flagged, 1600 with no level
line $(grep -n '^vliet 174400 ' $out/kept.txt | cut -d : -f 1)
END

# Draws readings of both gauges, with crossings, pump switches, outages and changes of quality.
draw_readings() {
  awk -v seed="$1" 'BEGIN {
    srand(seed)
    for (time = -20; time < 80; time += rand() < 0.05 ? 7 : 1) {
      if (rand() < 0.05) quality = int(rand() * 3)
      if (rand() < 0.05) pumps = int(rand() * 4)
      level = rand() < 0.05 ? "-" : -325 + int(rand() * 30)
      print rand() < 0.5 ? "schie" : "vliet", time, level, quality + 0, pumps + 0
    }
  }'
}

# Prints what's reported of each second that has a level. A pump's starts are left out, since they
# depend on the point before, joined or not.
each_second() {
  $out/reporter "$1" -20 80 1 1 > $out/printed.txt 2> $out/errors.txt || echo "exit code $?"
  awk '/ from / { time = $3; next } /seconds:/ { has_level = $6 == 0 }
    has_level && !/ran 0 s/ { sub(/, starts.*/, ""); print time, $0 }' $out/printed.txt
}

# Whichever lines are lost, what's left is just the points that were kept, and the daemon's own
# lines that still have both ends. Each other join is named, unless it's the gauge's first point.
for seed in $(seq 200); do
  echo "seed $seed"
  draw_readings $seed | $out/daemon > $out/stored.txt
  awk -v seed=$seed 'BEGIN { srand(-seed); share = rand() }
    { print rand() < share ? "lost" : "kept", $0 }' $out/stored.txt > $out/fates.txt
  sed -n 's/^kept //p' $out/fates.txt > $out/kept.txt

  for gauge in schie vliet; do
    each_second $gauge < $out/stored.txt > $out/whole.txt
    diff /dev/null $out/errors.txt
    awk -v gauge=$gauge '
      $1 == "kept" { number++ }
      $2 == gauge && $1 == "kept" {
        is_left[$3] = 1
        if ($7 == "line" && fate == "kept") for (t = time; t < $3; t++) is_left[t] = 1
        else if ($7 == "line" && has_point) named = named "line " number "\n"
        has_point = 1
      }
      $2 == gauge { fate = $1; time = $3 }
      NR > FNR && $1 in is_left
      END { printf "%s", named }' $out/fates.txt $out/whole.txt > $out/expected.txt

    each_second $gauge < $out/kept.txt > $out/summary.txt
    cut -d : -f 1 $out/errors.txt | cat $out/summary.txt - | diff $out/expected.txt -
  done
done

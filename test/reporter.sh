#!/bin/sh
# Runs the sample reporter on what the sample daemon stores, and on lines that it mustn't believe.
. test/helpers/common.sh

build daemon reporter
$out/daemon < hosts/c/sample.txt > $out/stored.txt
report() { $out/reporter "$@" < $out/stored.txt; }

{
  report schie 0 30 30 1 -300
  report schie 0 30 86400 0 -300
  report schie 0 14 14 1 -300
  report schie 14 30 16 1 -300
  report schie 3 6 3 1 -300
  report schie 18 25 7 1 -300
} > $out/printed.txt
diff - $out/printed.txt <<'END'
schie from 0 to 30
  seconds: 21 good, 3 flagged, 6 with no level
  mm: lowest -340.000, highest -293.000, mean -310.643
  level -300: 8 s above, 13 s below
  pump 0: ran 10 s, starts 1
schie from 0 to 30
  seconds: 24 good, 0 flagged, 6 with no level
  mm: lowest -340.000, highest -293.000, mean -310.750
  level -300: 8 s above, 16 s below
  pump 0: ran 10 s, starts 1
schie from 0 to 14
  seconds: 14 good, 0 flagged, 0 with no level
  mm: lowest -340.000, highest -293.000, mean -314.214
  level -300: 4 s above, 10 s below
schie from 14 to 30
  seconds: 7 good, 3 flagged, 6 with no level
  mm: lowest -317.000, highest -293.000, mean -303.500
  level -300: 4 s above, 3 s below
  pump 0: ran 10 s, starts 1
schie from 3 to 6
  seconds: 3 good, 0 flagged, 0 with no level
  mm: lowest -327.667, highest -319.444, mean -323.556
  level -300: 0 s above, 3 s below
schie from 18 to 25
  seconds: 0 good, 3 flagged, 4 with no level
  mm: none
  level -300: 0 s above, 0 s below
  pump 0: ran 3 s, starts 0
END

# Periods follow each other, and the last is cut off. A gauge needn't have any points.
{
  report vliet 0 25 10 0 -420 -419
  report amstel 0 30 30 0
  report schie 5 5 1 0
} > $out/printed.txt
diff - $out/printed.txt <<'END'
vliet from 0 to 10
  seconds: 5 good, 0 flagged, 5 with no level
  mm: lowest -420.000, highest -419.000, mean -419.500
  level -420: 4 s above, 0 s below
  level -419: 0 s above, 4 s below
vliet from 10 to 20
  seconds: 0 good, 0 flagged, 10 with no level
  mm: none
  level -420: 0 s above, 0 s below
  level -419: 0 s above, 0 s below
vliet from 20 to 25
  seconds: 2 good, 0 flagged, 3 with no level
  mm: lowest -420.000, highest -419.000, mean -419.500
  level -420: 1 s above, 0 s below
  level -419: 0 s above, 1 s below
amstel from 0 to 30
  seconds: 0 good, 0 flagged, 30 with no level
  mm: none
END

# Takes the pumps that a failed poll gives while pump 0 runs, and the starts that are then reported.
expect_starts() {
  printf 'vliet 0 -420 0 1\nvliet 1 - 0 %s\nvliet 2 -420 0 1\n' "$1" | $out/daemon > $out/poll.txt
  $out/reporter vliet 0 3 3 1 < $out/poll.txt > $out/printed.txt
  diff - $out/printed.txt <<END
vliet from 0 to 3
  seconds: 2 good, 0 flagged, 1 with no level
  mm: lowest -420.000, highest -420.000, mean -420.000
  pump 0: ran 2 s, starts $2
END
}

# A failed poll adds a start, unless it repeats the last known pumps.
expect_starts 0 1
expect_starts 1 0

# The widest line, the last pump, and a level between -1 and 0.
timeout 20 $out/reporter x -9223372036854775808 9223372036854775807 9223372036854775807 0 \
  > $out/printed.txt <<'END'
x -9223372036854775808 -2147483648 0 2147483648 move
x 9223372036854775807 2147483647 0 0 line
END
diff - $out/printed.txt <<'END'
x from -9223372036854775808 to -1
  seconds: 9223372036854775807 good, 0 flagged, 0 with no level
  mm: lowest -2147483648.000, highest -0.500, mean -1073741824.250
  pump 31: ran 9223372036854775807 s, starts 0
x from -1 to 9223372036854775806
  seconds: 9223372036854775807 good, 0 flagged, 0 with no level
  mm: lowest -0.500, highest 2147483647.000, mean 1073741823.250
  pump 31: ran 9223372036854775807 s, starts 0
x from 9223372036854775806 to 9223372036854775807
  seconds: 1 good, 0 flagged, 0 with no level
  mm: lowest 2147483647.000, highest 2147483647.000, mean 2147483647.000
  pump 31: ran 1 s, starts 0
END

# Takes the exit code, the start of the complaint, and the arguments. No report may be printed.
expect_refusal() {
  code=$1 complaint=$2
  shift 2
  expect_exit "$code" $out/reporter "$@" > $out/printed.txt 2> $out/errors.txt
  test ! -s $out/printed.txt
  head -n 1 $out/errors.txt | grep -q "^$complaint"
}

# Takes the reason, and what follows two sound lines, as a format for printf.
expect_line_3() {
  printf "schie 5 -400 0 0 move\nvliet 1 -420 0 0 move\n$2" \
    | expect_refusal 1 "line 3: $1" schie 0 30 1 0
}

expect_line_3 'not later' 'schie 4 -400 0 0 move\n'
expect_line_3 'not later' 'schie 6 -400 1 0 line\n'
expect_line_3 'not later' 'schie 6 -400 1 0 line 5\n'
expect_line_3 'not later' 'schie 4 -400 0 0 line 3\n'
expect_line_3 'not later' 'schie 5 -400 0 0 move\nnonsense\n'
for damaged in 'schie 9 -40' 'schie 9 -400 0 0 line' 'vliet 9 -400 0 0 line' '# schie: largest' \
  'schie 9 -400 0 0 line\000\n' '# schie\000\000schie 9 -400 0 0 move\n'; do
  expect_line_3 'cut short' "$damaged"
done
for malformed in '' 'schie 9 -400 0 0' 'schie 9 -400 0 0 lin' 'schie 9 -400 0 0 line line' \
  'schie 9 2147483648 0 0 line' 'schie 9 -400 -1 0 move' 'schie 9223372036854775808 0 0 0 move' \
  'vliet 9 -4x0 0 0 line' 'schie 9 -40schie 12 -400 0 0 move' 'schie 9 -400 0 0 line 5 5' \
  'schie 9 -400 0 0 line 9223372036854775808' 'vliet 9 -400 0 0 move 1'; do
  expect_line_3 'not a point' "$malformed\nschie 4 -400 0 0 move\n"
done

# Input that can't be read isn't taken for an empty list.
expect_refusal 1 "line 1: couldn't be read" schie 0 30 30 0 < hosts

for arguments in '' 'schie 0 30 30' 'schie 6 5 1 0' 'schie 0 30 0 0' 'schie 0 30 30 -1' \
  'schie 0 30 30 0 2147483648' 'schie 0 30 30 0 -300.5'; do
  expect_refusal 2 usage $arguments < $out/stored.txt
done
expect_refusal 2 usage schie '' 30 30 0 < $out/stored.txt

# A full disk is reported, however few or many periods there are.
for end in 1 9223372036854775807; do
  expect_exit 1 timeout 20 $out/reporter schie 0 $end 1 0 < $out/stored.txt \
    > /dev/full 2> $out/errors.txt
  grep -q 'print all the reports' $out/errors.txt
done

# A million points, and a report for each hour of their year.
awk 'BEGIN { for (i = 0; i < 1e6; i++) print "schie", 32 * i, i % 50 - 325, 0, i % 2, "line" }' \
  | timeout 20 $out/reporter schie 0 31536000 3600 0 -300 > $out/printed.txt
test "$(grep -c '^  seconds: 3600 good' $out/printed.txt)" = 8760

#!/bin/sh
# Runs README.md's commands and its C example, as they're written there.
set -e

# Prints README.md's block in the given language.
block() { sed -n "/^\`\`\`$1\$/,/^\`\`\`\$/p" README.md | sed '1d;$d'; }

# Scripts run side by side, so this one has its own build.
out=dist/readme
rm -rf $out
mkdir -p $out
block sh | sed "s|dist/|$out/|g" > $out/commands.sh
sh -e $out/commands.sh > $out/printed.txt
grep -q '^# vliet: largest error' $out/printed.txt

block c > $out/example.c
cc -O2 -Wall -Wextra -Werror -iquote $out/c $out/example.c $out/c/libthinner.a -o $out/example
$out/example > $out/printed.txt 2>&1
block text | diff - $out/printed.txt

# Callers copy the example, so it mustn't leak.
if command -v valgrind > /dev/null; then
  valgrind -q --error-exitcode=99 --leak-check=full --errors-for-leak-kinds=all $out/example \
    > /dev/null
fi

# The released header lists the settings as kept, among the proved claims of both calls that edit.
for call in push flush; do
  awk -v RS= "/static inline [A-Za-z_]* thinner_Gauge_$call\\(/" $out/c/thinner.h \
    | sed -n '/^\/\/ Claims proved/,/^\/\/$/p' \
    | grep -qF '`identical(@trend.settings, old @trend.settings)`'
done

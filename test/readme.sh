#!/bin/sh
# Runs README.md's commands and its C examples, as they're written there.
. test/helpers/common.sh

# Prints README.md's first, second or later block in the given language.
block() {
  awk -v fence="\`\`\`$1" -v wanted="$2" '
    $0 == "```" { inside = 0 }
    inside
    $0 == fence { inside = ++seen == wanted }' README.md
}

# Runs a block of commands, with this script's folder in place of dist/.
run_commands() {
  block sh "$1" | sed "s|dist/|$out/|g" > $out/commands.sh
  sh -e $out/commands.sh > $out/printed.txt
}

run_commands 1
run_commands 2
block text 1 | diff - $out/printed.txt
run_commands 3
block text 3 | diff - $out/printed.txt

# Takes the number of a C block, and that of the text which it has to print.
check_example() {
  block c "$1" > $out/example.c
  compile example $out/example.c
  $out/example > $out/printed.txt 2>&1
  block text "$2" | diff - $out/printed.txt

  # Callers copy the example, so it mustn't leak.
  if has_valgrind; then check_memory $out/example; fi
}

check_example 1 2
check_example 2 4

# The released header lists the settings as kept, among the proved claims of both calls that edit.
for call in push flush; do
  awk -v RS= "/static inline [A-Za-z_]* thinner_Gauge_$call\\(/" $out/c/thinner.h \
    | sed -n '/^\/\/ Claims proved/,/^\/\/$/p' \
    | grep -qF '`identical(@trend.settings, old @trend.settings)`'
done

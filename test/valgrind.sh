#!/bin/sh
# Runs the C callers under valgrind, which also sees their own leaks, and any use of freed memory.
. test/helpers/common.sh

if ! has_valgrind; then
  echo "valgrind isn't installed" > "$SKIP_FILE"
  exit 0
fi

optimization='-O1 -g'
build daemon reporter memory_test

check_memory $out/memory_test
check_memory $out/daemon < hosts/c/sample.txt

# The daemon exits with 1 after a refused or malformed line, and valgrind with 99 after a leak.
printf 'schie 5 1 0 0\nschie 5 2 0 0\nnonsense\nschie 6 1 0 0\n' \
  | expect_exit 1 check_memory $out/daemon

printf 'schie -1 1 0 0 move\n\nrubbish' > $out/stored.txt
check_memory $out/daemon $out/stored.txt < hosts/c/sample.txt

$out/daemon < hosts/c/sample.txt | check_memory $out/reporter schie 0 30 7 1 -300 -550
$out/daemon < hosts/c/sample.txt | sed 3d | check_memory $out/reporter schie 0 30 7 1 -300 -550

# The reporter exits with 1 after a refused point or a malformed line.
for wrong in 'schie 5 2 0 0 line' nonsense; do
  printf 'schie 5 1 0 0 move\n%s\n' "$wrong" \
    | expect_exit 1 check_memory $out/reporter schie 0 30 7 1 -300
done

#!/bin/sh
# Runs the C callers under valgrind, which also sees their own leaks, and any use of freed memory.
set -e

if ! command -v valgrind > /dev/null; then
  echo "valgrind isn't installed" > "$SKIP_FILE"
  exit 0
fi

# Scripts run side by side, so this one has its own build.
out=dist/valgrind
stet build --lib c thinner.stet -o $out
check() {
  name=$1
  shift
  cc -O1 -g -iquote $out "hosts/c/$name.c" $out/libthinner.a -o "$out/$name"
  valgrind -q --error-exitcode=99 --leak-check=full --show-leak-kinds=all \
    --errors-for-leak-kinds=all "$out/$name" "$@" > /dev/null
}

check memory_test
check daemon < hosts/c/sample.txt

# The daemon exits with 1 after a refused or malformed line, and valgrind with 99 after a leak.
status=0
printf 'schie 5 1 0 0\nschie 5 2 0 0\nnonsense\nschie 6 1 0 0\n' | check daemon || status=$?
test "$status" = 1

printf 'schie -1 1 0 0 move\n\nrubbish' > $out/stored.txt
check daemon $out/stored.txt < hosts/c/sample.txt

$out/daemon < hosts/c/sample.txt | check reporter schie 0 30 7 1 -300 -550
$out/daemon < hosts/c/sample.txt | sed 3d | check reporter schie 0 30 7 1 -300 -550

# So does the reporter, after a refused point or a malformed line.
for wrong in 'schie 5 2 0 0 line' nonsense; do
  status=0
  printf 'schie 5 1 0 0 move\n%s\n' "$wrong" | check reporter schie 0 30 7 1 -300 || status=$?
  test "$status" = 1
done

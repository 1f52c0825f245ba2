# Each script in test/ begins by reading this, from the project's top.
set -e

# Scripts run side by side, so each has its own empty folder. README.md's dist/ is left alone.
out=tmp/test/$(basename "$0" .sh)
rm -rf $out
mkdir -p $out

# A failed check is reported here, since its own output is often redirected to a file.
exec 9>&2

fail() {
  echo "$*" >&9
  exit 1
}

# Takes an exit code, and a command that has to end with it.
expect_exit() {
  wanted_code=$1 actual_code=0
  shift
  "$@" || actual_code=$?
  test $actual_code = "$wanted_code" || fail "exit code $actual_code, not $wanted_code, from: $*"
}

optimization=-O2

# Builds the library for C, and then each of the named programs, as $out/NAME. The sample callers
# are in hosts/c, and the test programs in test/c.
build() {
  stet build --lib c thinner.stet -o $out/c
  for program in "$@"; do
    case $program in
      *_test) compile $program -iquote hosts/c test/c/$program.c ;;
      *) compile $program hosts/c/$program.c ;;
    esac
  done
}

# Takes a program's name and what to give the compiler, and links it with the library in $out/c.
compile() {
  executable=$out/$1
  shift
  cc $optimization -Wall -Wextra -Werror -iquote $out/c "$@" $out/c/libthinner.a -o $executable
}

has_valgrind() { command -v valgrind > /dev/null; }

# Runs a command and drops its output. The exit code is 99 after a leak or a misuse of memory.
check_memory() {
  valgrind -q --error-exitcode=99 --leak-check=full --show-leak-kinds=all \
    --errors-for-leak-kinds=all "$@" > /dev/null
}

#!/bin/sh
# Calls the built library from C, at full size, and counts its memory.
. test/helpers/common.sh

build year_test history_test memory_test
$out/year_test
$out/history_test
$out/memory_test

#!/bin/sh
# Adds the package to a new program, and releases that, as a user does. The package's own proofs
# don't show that either works, since both prove parts of it again, and know less when they do.

. test/user/steps.sh

awk '/^```/ { is_code = ($0 == "```stet"); next } is_code' README.md >"$work/example.stet"

add_to_new_program
check "README.md's example is released" releases "$work/example.stet"
exit $failed

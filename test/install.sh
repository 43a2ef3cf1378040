#!/bin/sh
# Adds the package to a new program, and releases that, as a user does. The package's own proofs
# don't show that either works, since both prove parts of it again, and know less when they do.

. user/steps.sh

# A release only checks the calls that its program makes, so a new one has to be added there.
makes_every_call() {
  for call in $(sed -nE 's/^pub fn ([A-Za-z]+\.)?([a-z_0-9]+).*/\2/p' pitmanyor.stet); do
    grep -q "\.$call(" user/every_call.stet || { echo "It doesn't call $call." && return 1; }
  done
}

# An allow note in the package doesn't reach a user's calls.
has_no_warning() { use_program "$1" && ! stet check 2>&1 | grep -E 'warning|error'; }

check "user/every_call.stet makes every call" makes_every_call
awk '/^```/ { is_code = ($0 == "```stet"); next } is_code' README.md >"$work/example.stet"

add_to_new_program
check "no call gets a warning" has_no_warning "$package/user/every_call.stet"
check "README.md's example is released" releases "$work/example.stet"
check "every call is released" releases "$package/user/every_call.stet" $every_call_input
exit $failed

#!/bin/sh
# Adds the package to a new program, as a user does. The package's own proofs don't show that it
# works, since it proves parts of them again, and knows less. test/release.sh goes on to release.

. user/steps.sh

# A release only checks the calls that its program makes, so a new one has to be added there.
makes_every_call() {
  for call in $(sed -nE 's/^pub fn ([A-Za-z]+\.)?([a-z_0-9]+).*/\2/p' pitmanyor.stet); do
    grep -q "\.$call(" user/every_call.stet || { echo "It doesn't call $call." && return 1; }
  done
}

# An allow note in the package doesn't reach a user's calls.
has_no_warning() { use_program "$1" && ! stet check 2>&1 | grep -E 'warning|error'; }

prints_as_shown() {
  use_program "$work/example.stet" && stet run >"$work/printed" || return
  readme_block text | diff - "$work/printed"
}

check "user/every_call.stet makes every call" makes_every_call

start_without_proofs
add_to_new_program
check "no call gets a warning" has_no_warning "$package/user/every_call.stet"
check "nor does README.md's example" has_no_warning "$work/example.stet"
check "the example prints what README.md shows" prints_as_shown
exit $failed

#!/bin/sh
# Releases a user's program that makes every call. To fit the gate's time, it reuses this machine's
# earlier proofs. slow/install.sh releases the same program without them.

. user/steps.sh

add_to_new_program
check "every call is released" releases "$package/user/every_call.stet" $every_call_input
exit $failed

#!/bin/sh
# Releases programs that use the package, with labels of many types, and shows that the
# package's own proofs still refuse a bad index. Run it from the package's folder.

. user/steps.sh

# with_label TYPE VALUE: releases every call with that type of label. VALUE makes one from `n`.
with_label() {
  grep -Ev '^(type Label|fn label_for)' "$package/user/every_call.stet" >"$work/labeled.stet"
  printf '\ntype Label %s\n\nfn label_for(n: Int) -> Label { %s }\n' "$1" "$2" >>"$work/labeled.stet"
  check "every call is released with type Label $1" releases "$work/labeled.stet" $every_call_input
}

refuses_bad_index() {
  cp -R "$package" "$work/copy" && cd "$work/copy" || return
  printf '\npub fn Process.second_uses(self) -> Int { @groups[1].uses }\n' >>pitmanyor.stet
  stet prove --thorough >"$work/proved" 2>&1 && return 1
  cat "$work/proved"
  grep -q 'rejects 1 unproved guard.*second_uses' "$work/proved"
}

start_without_proofs
add_to_new_program
check "README.md's example is released" releases "$work/example.stet"
check "every call is released" releases "$package/user/every_call.stet" $every_call_input
check "the demo is released" releases "$package/demo/main.stet"
check "a record is released as a label" releases "$package/user/record_label.stet"
with_label '= Int' 'n'
with_label '= Bool' 'n == 0'
with_label '= Text?' 'if n == 0 { none } else { "{n}" }'
with_label '= (Int, Text)' '(n, "a")'
with_label '= List<Text>' '["{n}"]'
with_label '= [u8; 32]' '[u8.wrap(n); 32]'
with_label '= Text where it.size > 0' '"word {n}"'
with_label '= blank | number(Int) | word(Text)' ':number(n)'
with_label '= leaf(Int) | pair(Label, Label)' ':pair(:leaf(n), :leaf(0))'
with_label '{ code: Int, message: Text }' 'Label { code: n, message: "a" }'
check "an unchecked index fails the package's gate" refuses_bad_index
exit $failed

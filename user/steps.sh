# What a user does with the package, for scripts that start in its folder.

package=$PWD
work=$(mktemp -d) || exit 1
trap 'rm -rf "$work"' EXIT
failed=0
every_call_input="0.5 2 0.95 4 50 3 100 20"

# A user has none of this machine's proofs, and one of those could hide a failure.
start_without_proofs() { export STET_CACHE="$work/cache"; }

# readme_block LANGUAGE: prints README.md's block of code in that language.
readme_block() {
  awk -v fence='```'"$1" '/^```/ { is_code = ($0 == fence); next } is_code' "$package/README.md"
}

readme_block stet >"$work/example.stet"

# check WHAT COMMAND…: if the command fails, shows what it printed, and carries on.
check() {
  what=$1
  shift
  if "$@" >"$work/log" 2>&1; then
    echo "ok: $what"
  else
    echo "FAILED with $?: $what"
    cat "$work/log"
    failed=1
  fi
}

# Makes an empty program, goes into it, and adds the package as README.md says.
add_to_new_program() {
  stet new "$work/program" tool empty >/dev/null && cd "$work/program" || exit 1
  check "the package is added" stet add "$package" local/pitmanyor
}

# Makes FILE the program's main file.
use_program() { sed 's#^import pitmanyor#import local/pitmanyor#' "$1" >src/main.stet; }

# releases FILE ARG…: with FILE as the program, a release ships, and prints what a plain build does.
releases() {
  use_program "$1" || return
  shift
  rm -rf proofs out tmp
  stet release && stet build || return
  out/main "$@" >"$work/released" && tmp/main "$@" >"$work/built" || return
  test -s "$work/released" && diff "$work/released" "$work/built"
}

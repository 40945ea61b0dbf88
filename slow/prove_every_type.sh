#!/bin/sh
# Runs slow/prove_every_call.sh with each kind of key and element that README.md names. It also fails
# if a proof needs a long search, since one that only just passes here may not in another program.
# Run it from the project's top. It takes about ten minutes.

code=0

try_types() {
  if output=$(slow/prove_every_call.sh "$1" "$2" 2>&1) &&
    ! echo "$output" | grep -q 'long search'; then
    echo "keys of $1, elements of $2: passed"
  else
    printf 'keys of %s, elements of %s: FAILED\n%s\n' "$1" "$2" "$output"
    code=1
  fi
}

try_types Text Text
try_types Text Int
try_types Int Int
try_types Text Product
try_types Product Product
try_types '(Text, Int)' 'List<u8>'
exit $code

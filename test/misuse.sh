#!/bin/sh
# Checks that the compiler refuses each way of giving two replicas one counter. A test can't show
# that, since it has to compile.

mkdir -p tmp
program=tmp/misuse.stet
trap 'rm -f $program' EXIT

# Checks a program in which `ann` is a replica of the type $1, and which goes on with the code $2.
check() {
  cat > $program <<END
import replicated

fn main() {
  var ann = replicated.$1.new("ann")
  $2
  Console.print(ann.replica)
}
END
  output=$(stet check $program 2>&1)
}

give_up() {
  printf '%s\n%s\n' "$1" "$output" >&2
  exit 1
}

# The error has to contain $3, so that a slip in this script can't pass for a refusal.
expect_refused() {
  check "$1" "$2" && give_up "$1 allowed: $2"
  case $output in
    *"$3"*) ;;
    *) give_up "$1 refused this for the wrong reason: $2" ;;
  esac
}

for type in 'AddWinsSet<Text>' 'NestedMap<Text, Text>'; do
  check "$type" "_ = replicated.$type.restore(\"bo\", ann.snapshot())" ||
    give_up "$type refused a fair program"

  expect_refused "$type" 'twin = copy ann; Console.print(twin.replica)' 'unique'
  expect_refused "$type" 'var twin = ann; twin.apply(twin.snapshot())' 'moved'
  expect_refused "$type" 'ann.replica = "bo"' 'private-field'
  expect_refused "$type" 'ann.state = ann.snapshot()' 'private-field'
done

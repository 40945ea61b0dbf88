# What the scripts that stand in for a user share. They read it with `.`, from the project's top.

# A folder that's removed when the script ends.
work=$(mktemp -d)
trap 'rm -rf "$work"' EXIT

# Makes an empty program that imports the package as you/replicated, and moves into its folder.
enter_scratch_app() {
  package=$PWD
  stet new "$work/app" tool empty > /dev/null
  cd "$work/app"
  stet add "$package" you/replicated > /dev/null
}

# Proves the claims of the program that's on standard input. That proves the package's claims over
# again, at the program's types, so proving the package alone doesn't show that it can be done.
prove_as_importer() {
  # A proof that's left over from an earlier run would hide one that has become hard to find.
  export STET_CACHE="$work/cache"

  program=$(cat)
  enter_scratch_app
  printf '%s\n' "$program" > src/main.stet

  # Without --thorough, so that this fails before an importer's release would.
  stet prove --time-limit none
}

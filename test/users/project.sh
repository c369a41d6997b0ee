# Helpers for the scripts that release a user's program, which start in the package's folder.
#
# A program that adds the package proves again each claim that it relies on, and the prover does
# less for them there than it does here. So each program is given a project of its own.

package=$PWD
work=$(mktemp -d)
trap 'rm -rf "$work"' EXIT

# A new user has none of the proofs that this machine has kept.
export STET_CACHE="$work/cache"

# Prints README.md's nth program.
readme_example() {
  awk -v n="$1" '/^```/ { inside = $0 == "```stet" && ++count == n; next } inside' README.md
}

# Prints a program of this folder, with the imports that it has once the package is added.
program() {
  sed -e 's#^import coloring#import desk/coloring#' \
    -e 's#^import conflicts#import desk/coloring/conflicts#' "test/users/$1.stet"
}

# Puts `must only panic explicitly` before a program. The files here can't have that line, since in
# this project it would cover the package's own modules too.
strictly() {
  printf 'must only panic explicitly\n\n'
  cat
}

quietly() {
  "$@" > "$work/log" 2>&1 || { echo "$name: failed: $*"; cat "$work/log"; exit 1; }
}

# Takes a name and a program. It makes a new project with just that program and the package, and
# proves and releases it. The release and an ordinary build both have to print the standard input.
release_prints() (
  name=$1
  cat > "$work/expected"
  quietly stet new "$work/$name" tool empty
  cd "$work/$name"
  printf '%s\n' "$2" > src/main.stet
  quietly stet add "$package" desk/coloring
  quietly stet prove
  quietly stet release
  quietly stet build
  for build in out/main tmp/main; do
    "$build" > "$work/printed"
    quietly diff "$work/expected" "$work/printed"
  done
)

# Helpers for the scripts that use the package as its users do, from a program of their own.

package=$PWD
work=$(mktemp -d)
trap 'rm -rf "$work"' EXIT

# Goes into a new, empty program, and adds the package. It has a cache of its own, since a user has
# none of the proofs that this machine has found.
new_program() {
  echo "== $1"
  cd "$work"
  export STET_CACHE="$work/$1-cache"
  stet new "$1" tool empty
  cd "$1"
  stet add "$package" local/nearby
}

readme_example() {
  sed -n '/^```stet$/,/^```$/p' "$package/README.md" | grep -v '^```'
}

# Prints one of the package's own files, with the import that a user would write.
as_a_user_writes_it() {
  sed -E 's,^import (\./)?nearby,import local/nearby,' "$1"
}

# Releases the program, and checks that it prints just these lines.
expect_release_to_print() {
  stet release
  out/main > "$work/printed"
  printf '%s\n' "$@" | diff - "$work/printed"
}

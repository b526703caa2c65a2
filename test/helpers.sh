# What the shell scripts share. Each starts in the package's folder, and works in $work.
set -eu

package=$PWD
work=$(mktemp -d)
trap 'rm -rf "$work"' EXIT

fail() {
  echo "$1" >&2
  exit 1
}

skip() {
  echo "$1" > "${SKIP_FILE:-/dev/stderr}"
  exit 0
}

# Puts a release in $work/earlier. It's the last one that saved a stock without stand-ins.
get_earlier_release() {
  git archive -o "$work/earlier.tar" fc592fb || skip "it needs git, and the package's history"
  mkdir "$work/earlier"
  tar -xf "$work/earlier.tar" -C "$work/earlier"
}

# Enters a new project that uses the package in the folder $1. Its program is the standard input.
enter_new_project() {
  cd "$(mktemp -d "$work/project.XXXXXX")"
  mkdir src
  cat > src/main.stet
  cp "$package/package.stet" .
  stet add "$1" local/reorder
}

# Runs the command in README.md that accepts saved types and ends with $1, just as it's written.
# $2 has any words to add, which README.md has to give too.
accept_as_readme_says() {
  command=$(grep "^stet accept .* $1\$" "$package/README.md") ||
    fail "README.md has no \`stet accept\` command that ends with $1"
  [ -z "${2:-}" ] || grep -q "\`$2\`" "$package/README.md" ||
    fail "README.md doesn't say to add $2"
  sh -c "$command ${2:-}"
}

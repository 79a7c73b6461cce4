#!/bin/sh
# Checks that a separate project can add this package, and then prove and release. Its compiler
# proves some of the package's claims again, and can refuse one that's proved here.

set -eu
package=$(cd "$(dirname "$0")/.." && pwd)
scratch=$(mktemp -d)
trap 'rm -rf "$scratch"' EXIT

# Runs a command, and only shows what it printed if it fails.
quietly() {
  "$@" >"$scratch/log" 2>&1 </dev/null || { cat "$scratch/log"; exit 1; }
}

# Proves and releases a project whose only source is the standard input.
release() {
  echo "releasing $1"
  cat >src/main.stet
  rm -rf proofs out
  quietly stet prove
  quietly stet release
}

quietly stet new "$scratch/caller" tool empty
cd "$scratch/caller"
quietly stet add "$package" local/alike

awk '/^```$/ { exit } is_code; /^```stet$/ { is_code = 1 }' "$package/README.md" |
  release "README.md's example"

out/main >"$scratch/printed"
diff - "$scratch/printed" <<'END'
Bo 0.8
venue VLDB: 2 paths
Ann - p1 - VLDB - p3 - Bo
END

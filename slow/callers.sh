#!/bin/sh
# Checks that a separate project can add this package, and then prove and release. Its compiler
# proves some of the package's claims again, and can refuse one that's proved here.

set -eu
package=$(cd "$(dirname "$0")/.." && pwd)
scratch=$(mktemp -d)
trap 'rm -rf "$scratch"' EXIT

# Runs a command, and only shows what it printed if it fails.
quietly() {
  "$@" >"$scratch/log" 2>&1 </dev/null || { cat "$scratch/log"; exit 1; }
}

# Proves and releases a project whose only source is the standard input.
release() {
  echo "releasing $1"
  cat >src/main.stet
  rm -rf proofs out
  quietly stet prove
  quietly stet release
}

quietly stet new "$scratch/caller" tool empty
cd "$scratch/caller"
quietly stet add "$package" local/alike

# Releases README.md's first or second example, and compares what it prints with the standard input.
check_example() {
  awk -v wanted="$1" '/^```$/ { is_code = 0 } is_code; /^```stet$/ { is_code = ++seen == wanted }' \
    "$package/README.md" | release "README.md's example $1"
  out/main </dev/null >"$scratch/printed"
  diff - "$scratch/printed"
}

check_example 1 <<'END'
Bo 0.8
venue VLDB: 2 paths
Ann - p1 - VLDB - p3 - Bo
END

check_example 2 <<'END'
Cy 1
Bo 0.5
END

calls='network.add_node("author", "Ann")
network.remove_node("author", "Ann")
network.merge_nodes("author", "Ann", ["Bo"])
_ = network.nodes("author")
_ = network.add_relation("cites", "paper", "paper")
_ = network.relations()
network.set_link(writes, "Ann", "p1")
network.remove_link(writes, "Ann", "p1")
_ = network.link_count(writes, "Ann", "p1")
_ = network.links("author", "Ann")
_ = network.pattern(["author", "paper", "author"])
_ = alike.Pattern.of([writes.forward(), writes.backward()])
_ = alike.Pattern.round_trip([writes.forward()])
_ = alike.Blend.of([(by_paper, 1.0)])
_ = network.peers(by_paper, "Ann")
_ = network.blended_peers(mixture, "Ann")
_ = network.likeness(by_paper, "Ann", "Bo")
_ = network.blended_likeness(mixture, "Ann", "Bo")
_ = network.explain(by_paper, "Ann", "Bo")
_ = network.count_paths(by_paper, "Ann", "Bo")
_ = network.overlap(by_paper, "Ann", "Bo")
network.clear_cache()'

for name in $(sed -n 's/^pub fn Network\.\([a-z_]*\)(.*/\1/p' "$package/alike.stet"); do
  case "network.new( $calls" in
    *"network.$name("*) ;;
    *) echo "no caller here tries $name"; exit 1 ;;
  esac
done

# Prints a program that makes these calls, and only the others that their arguments need.
program() {
  body=$1
  for definition in \
    'mixture = alike.Blend.of([(by_paper, 1.0)])' \
    'by_paper = alike.Pattern.round_trip([writes.forward()])' \
    'writes = alike.Relation { name: "writes", from: "author", to: "paper" }'
  do
    case $body in *"${definition%% *}"*) body=$(printf '%s\n' "$definition" "$body") ;; esac
  done

  printf 'import local/alike\n\nfn main() {\n  var network = alike.Network()\n'
  echo "$body" | sed 's/^/  /'
  echo '}'
}

program "$calls" | release "every call"

# What a caller has to prove depends on the code that it reaches, so each call is also tried alone.
echo "$calls" | while read -r call; do
  program "$call" | release "$call"
done

#!/bin/sh
# Uses the package as README.md shows, in a new project. A program's release proves some of the
# package's claims again, by stricter rules, so it can fail though the package's own proofs pass.
set -eu

package=$PWD
scratch=$(mktemp -d)
trap 'rm -rf "$scratch"' EXIT

# Inside the package, a proof may assume that the code which a spec function calls returns. In a
# program it may not, so such a claim would stop the release of any program that came to need it.
if stet prove 2>&1 | grep '^Assumed'; then exit 1; fi

cd "$scratch"
stet new app tool
cd app
rm -r src/* test
stet add "$package" charts/streamgraph

# Prints README.md's example with this number, from 1.
example() {
  awk -v wanted="$1" '/^```/ { on = /^```stet/ && ++seen == wanted; next } on' "$package/README.md"
}

# Makes its input the project's program, and releases it.
release() {
  cat > src/main.stet
  git add -A
  git -c user.name=Test -c user.email=test@example.com commit -q --allow-empty -m "Use an example"
  stet prove
  stet release
}

expect_equal() {
  [ "$1" = "$2" ] || { echo "expected '$2', but got '$1'"; exit 1; }
}

example 1 | release
expect_equal "$(out/main)" "$(awk '/^```/ { on = /^```svg/; next } on' "$package/README.md")"

for number in $(seq 2 "$(grep -c '^```stet' "$package/README.md")"); do
  example "$number" | release
  out/main
done

# Prints a year for the example of one scale, from Drama's values and Comedy's.
year() {
  echo "[Series { name: \"Drama\", values: [$1] }, Series { name: \"Comedy\", values: [$2] }],"
}

# Prints how thick that example says the bands start, with these years in place of its own.
starts() {
  example 2 | awk -v years="$*" '!/"Drama"/; /^  years:/ { print "    " years }' > src/main.stet
  stet run | cut -d ' ' -f 3 | paste -s -d ' ' -
}

first=$(year "1.0, 2.0" "2.0, 2.0")
second=$(year "4.0, 5.0" "2.0, 2.0")
zeros=$(year "0.0, 0.0" "0.0, 0.0")
expect_equal "$(starts "$first" "$second" "$zeros")" "14.3 28.6 57.1 28.6 0.0 0.0"
expect_equal "$(starts "$zeros")" "0.0 0.0"

# The tallest year fills its canvas, whatever empty or nearly empty years are around it. Its own
# scale may be over 1, under it or exactly 1, and it may be partly zeros.
for peak in 0.5 100.0 5000.0; do
  tallest=$(year "0.0, 0.0" "$peak, 0.0")
  expect_equal "$(starts "$zeros" "$tallest" "$(year "0.0, 5.6e-17" "0.0, -0.0")" "$zeros")" \
    "0.0 0.0 100.0 0.0 0.0 0.0 0.0 0.0"
done

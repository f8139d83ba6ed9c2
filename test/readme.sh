#!/bin/sh
# The examples in README.md run exactly as shown.
set -eu
project="$(dirname "$0")/.."
cp -R "$project/samples" .
mkdir out
ln -s "$PROGRAM" out/untangle

sed -n '/^```console$/,/^```$/p' "$project/README.md" | grep -v '^```' > shown
sed -n 's/^\$ //p' shown | while read -r command; do
  printf '$ %s\n' "$command"
  sh -c "$command" < /dev/null || true  # An example prints its exit code where that matters.
done > actual
diff shown actual

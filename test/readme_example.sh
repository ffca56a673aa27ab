#!/bin/sh
# Runs README.md's example as it's shown, with the built program in place of `stet build`.
set -eu
project=$(dirname "$0")/..

mkdir tmp
ln -s "$PROGRAM" tmp/starter
cp -R "$project/examples" examples
sed -n '/^```sh$/,/^```$/p' "$project/README.md" | grep -v -e '^```' -e '^stet build' > example.sh
sh -eu example.sh > out

grep -qxF 'Left out of york-2026' out
grep -qxF '# The Ely Run 2027' out
if grep -rF '{{' tmp/ely-2027; then exit 1; fi

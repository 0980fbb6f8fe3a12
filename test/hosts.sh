#!/bin/sh
# Builds a caller that passes on the package's errors, for each language that can call Stet. It has
# a project of its own, since one in this project could export a private module's types.
set -eu
package=$PWD
app=$(mktemp -d)
trap 'rm -rf "$app"' EXIT

cp package.stet "$app"
sed 's|^import springs|import local/springs|' test/hosts/errors.stet > "$app/app.stet"

# It also takes, returns and fails with every type that a public call can fail with, so an error
# that's added later is covered too.
errors=$(stet doc springs.stet --quiet | sed -n 's/^pub fn .* fails //p' | tr -s ' |' '\n' | sort -u)
test -n "$errors"
for error in $errors; do
  name=$(echo "$error" | tr A-Z a-z)
  echo "export fn return_$name(given: springs.$error) -> springs.$error { given }"
  echo "export fn raise_$name(given: springs.$error) fails springs.$error { fail given }"
done >> "$app/app.stet"

cd "$app"
stet add "$package" local/springs
for language in swift kotlin python rust go c js wasm; do
  stet build app.stet --lib "$language" -o "out/$language"
done

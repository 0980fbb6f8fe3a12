#!/bin/sh
# Builds a caller that passes on the package's errors, for each language that can call Stet. It has
# a project of its own, since one in this project could export a private module's types.
set -eu
package=$PWD
app=$(mktemp -d)
trap 'rm -rf "$app"' EXIT

cp package.stet "$app"
sed 's|^import springs|import local/springs|' test/hosts/errors.stet > "$app/app.stet"

cd "$app"
stet add "$package" local/springs
for language in swift kotlin python rust go c js wasm; do
  stet build app.stet --lib "$language" -o "out/$language"
done

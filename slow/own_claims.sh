#!/bin/sh
# Releases a user's program whose claims rest on the package's, so that those are proved again there.
# A proof can pass here and fail there, since proofs/found/ isn't copied and the search goes
# differently. Run it from the package's folder after changing a proof. It takes a minute or two.
set -eu

package=$PWD
program=$(mktemp -d)
trap 'rm -rf "$program"' EXIT
cd "$program"

stet new . tool empty > /dev/null
stet add "$package" layout/flexlength
sed 's|^import flexlength|import layout/flexlength|' "$package/importers/own_claims.stet" \
  > src/main.stet
stet release --fresh

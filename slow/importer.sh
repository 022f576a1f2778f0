#!/bin/sh
# Adds the package to a new program, as a user would, and proves and runs the README's example.
# That program repeats some of our proofs without proofs/found/, so one that only just passes here
# can fail there. This takes a minute or two, so run it by hand after changing a proof.
set -eu
package=$(cd "$(dirname "$0")/.." && pwd)
folder=$(mktemp -d)
trap 'rm -rf "$folder"' EXIT

stet new "$folder/user" tool empty >/dev/null
cd "$folder/user"
sed -n '/^```stet/,/^```/p' "$package/README.md" | grep -v '^```' >src/main.stet
sed -n '/^```text/,/^```/p' "$package/README.md" | grep -v '^```' >"$folder/expected"

stet add "$package" local/leaks >"$folder/added" 2>&1 || { cat "$folder/added"; exit 1; }
if grep -E 'unproved guard|may not terminate|of `panic`' "$folder/added"; then exit 1; fi

stet prove
stet run >"$folder/printed"
diff "$folder/expected" "$folder/printed"

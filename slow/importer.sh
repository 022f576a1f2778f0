#!/bin/sh
# Adds the package to a new program, as a user would, and proves and runs the README's examples.
# That program repeats some of our proofs without proofs/found/, so one that only just passes here
# can fail there. This often takes about three minutes on four cores, so run it by hand after
# changing a proof.
set -eu
package=$(cd "$(dirname "$0")/.." && pwd)
folder=$(mktemp -d)
trap 'rm -rf "$folder"' EXIT

stet new "$folder/user" tool empty >/dev/null
cd "$folder/user"

# Prints the README's nth block in a language.
block() {
  awk -v fence='```'"$1" -v n="$2" '/^```/ { on = ($0 == fence && ++seen == n); next } on' \
    "$package/README.md"
}

block stet 1 >src/main.stet

stet add "$package" local/leaks >"$folder/added" 2>&1 || { cat "$folder/added"; exit 1; }
if grep -E 'unproved guard|may not terminate|of `panic`' "$folder/added"; then exit 1; fi

for n in $(seq "$(grep -c '^```stet' "$package/README.md")"); do
  block stet "$n" >src/main.stet
  stet prove
  stet run >"$folder/printed"
  block text "$n" | diff - "$folder/printed"
done

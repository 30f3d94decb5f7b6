#!/bin/sh
# Expects an importer's program to be released just when its counters have a width that works.
# Sixty-four doesn't, and it's easy to ask for, since that's the number of keys.
set -eu

package=$PWD
importer=$(mktemp -d)
trap 'rm -rf "$importer"' EXIT
cd "$importer"
stet new . tool empty > /dev/null
stet add "$package" keys/steno > /dev/null

status=0
for type in steno.Keyboard steno/debounce.Debouncer; do
  for bits in 0 62 63 64; do
    cat > src/main.stet <<END
import keys/${type%.*} { ${type#*.} }

fn main() {
  var keys = ${type#*.}<$bits>.new(1)
  _ = keys.scan(1)
}
END

    # A program that doesn't compile would neither run nor be released.
    stet check > /dev/null
    if stet run > /dev/null 2>&1; then runs=yes; else runs=no; fi
    if stet release > /dev/null 2>&1; then released=yes; else released=no; fi
    if [ $runs != $released ]; then
      echo "$type<$bits>: runs: $runs, released: $released"
      status=1
    fi
  done
done

exit $status

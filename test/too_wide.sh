#!/bin/sh
# Sixty-four is the number of keys, so it's an easy width to ask for. Expects an importer's release
# to refuse it.
set -eu

package=$PWD
importer=$(mktemp -d)
trap 'rm -rf "$importer"' EXIT
cd "$importer"
stet new . tool empty > /dev/null
stet add "$package" keys/steno > /dev/null

cat > src/main.stet <<END
import keys/steno { Keyboard }

fn main() { _ = Keyboard<64>.new(1) }
END

if stet release; then
  echo "Keyboard<64> was released"
  exit 1
fi

#!/bin/sh
# A program that uses the package has to be able to prove `claim never panics`, despite the guards
# that `stet add` counts. That proves many of our claims again, which takes a minute or so. Run this
# from the package's folder.
set -e
package=$(pwd)
folder=$(mktemp -d)
trap 'rm -rf "$folder"' EXIT

stet new "$folder/user" tool empty
cd "$folder/user"
stet add "$package" local/fewerbits
rm -f src/*.tests
cat > src/main.stet <<'END'
import local/fewerbits { Packed }

fn main() -> u8 {
  claim never panics

  values = Env.args().map(arg => arg.to_float() else F64.nan())
  packed = fewerbits.pack(values, 0.1) catch _ { return 1 }
  relative = fewerbits.pack_relative(packed.unpack(), 0.01) catch _ { return 1 }
  looser = relative.loosen(0.1) catch _ { return 1 }
  loaded = Packed.from_bytes(looser.to_bytes()) catch _ { return 2 }
  if loaded.unpack().size == loaded.report().values and loaded.get(-1) is none { 0 } else { 3 }
}
END
stet prove --thorough

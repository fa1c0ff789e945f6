#!/bin/sh
# A rule that couldn't be checked on its field's type has to stop the build.
set -e
mkdir -p tmp
folder=$(mktemp -d tmp/unsuitable.XXXXXX)
trap 'rm -r "$folder"' EXIT

# Builds a program that has these rules on a field and on a case.
build() {
  cat > "$folder/main.stet" <<END
import ../../src/fields { Checked }
import ../../src/rules { Rule }

type Refresh = inherited | fixed(Int)
data Entry { ttls: List<Int>?, refresh: Refresh }

Entry is Checked { ttls as [$1] }
Refresh is Checked { fixed as [$2] }

fn main() {
  Console.print("{fields.broken_rules(Entry { ttls: none, refresh: :inherited }, "entry").size}")
}
END
  stet build "$folder/main.stet" --dev -o "$folder/main" > "$folder/log" 2>&1
}

build 'Rule.items(max: 2), Rule.number(max: 9)' 'Rule.number(max: 9)'

if build 'Rule.bytes(max: 9)' 'Rule.number(max: 9)'; then exit 1; fi
grep -q "Rule.bytes can't be checked on the type of .ttls." "$folder/log"

if build 'Rule.number(max: 9)' 'Rule.items(max: 9)'; then exit 1; fi
grep -q "Rule.items can't be checked on the type of .fixed." "$folder/log"

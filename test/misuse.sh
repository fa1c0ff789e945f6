#!/bin/sh
# A declaration that would hide a problem, or report it at the wrong place, has to stop the build.
set -e
mkdir -p tmp
folder=$(mktemp -d tmp/misuse.XXXXXX)
trap 'rm -r "$folder"' EXIT

# Builds a program from the rules on a field, the rules on a case, and the name of its zone's field.
build() {
  cat > "$folder/main.stet" <<END
import delegation { Checked, Child, Name, Parent, ParentRecord, Rule }

type Refresh = inherited | fixed(Int)
data Entry { domain: Name, ttls: List<Int>? = none, refresh: Refresh = :inherited }

Entry is Checked { ttls as [$1] }
Refresh is Checked { fixed as [$2] }

Entry is ParentRecord {
  zone_field = "$3"
  name_servers_field = "domain"
  glue_field = "domain"

  fn as_parent(self) -> Parent { Parent { zone: @domain, ttl: 0, name_servers: [] } }
}

fn main() {
  zone = Name("example.com")
  problems = delegation.check(Entry { domain: zone }, Child { zone, ttl: 0, name_servers: [] })
  Console.print("{problems.size}")
}
END
  stet build "$folder/main.stet" --dev -o "$folder/main" > "$folder/log" 2>&1
}

build 'Rule.items(max: 2), Rule.number(max: 9)' 'Rule.number(max: 9)' domain

if build 'Rule.bytes(max: 9)' 'Rule.number(max: 9)' domain; then exit 1; fi
grep -q "Rule.bytes can't be checked on the type of .ttls." "$folder/log"

if build 'Rule.number(max: 9)' 'Rule.items(max: 9)' domain; then exit 1; fi
grep -q "Rule.items can't be checked on the type of .fixed." "$folder/log"

if build 'Rule.number(max: 9)' 'Rule.number(max: 9)' zone; then exit 1; fi
grep -q "The parent record has no field .zone." "$folder/log"

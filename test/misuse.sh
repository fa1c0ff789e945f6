#!/bin/sh
# A declaration that would hide a problem, or report it at the wrong place, has to stop the build.
set -e
mkdir -p tmp
folder=$(mktemp -d tmp/misuse.XXXXXX)
trap 'rm -r "$folder"' EXIT

# Builds a program whose declarations are sound, apart from any that the arguments replace.
build() (
  field_rules='Rule.items(max: 2), Rule.number(max: 9)' case_rules='Rule.number(max: 9)'
  zone=domain servers=hosts glue=dns.1 ds=ttls child_servers=hosts addresses=dns.1
  for setting; do export "$setting"; done

  cat > "$folder/main.stet" <<END
import delegation { AddressRecord, Checked, Child, ChildRecord, Name, Parent, ParentRecord, Rule }

type Refresh = inherited | fixed(Int)

data Entry {
  domain: Name,
  hosts: List<Name> = [],
  dns: (Bool, List<AddressRecord>) = (true, []),
  ttls: List<Int>? = none,
  refresh: Refresh = :inherited,
}

Entry is Checked { ttls as [$field_rules] }
Refresh is Checked { fixed as [$case_rules] }

Entry is ParentRecord {
  zone_field = "$zone"
  name_servers_field = "$servers"
  glue_field = "$glue"
  ds_field = "$ds"

  fn as_parent(self) -> Parent {
    Parent { zone: @domain, ttl: 0, name_servers: @hosts, glue: @dns.1 }
  }
}

Entry is ChildRecord {
  zone_field = "domain"
  name_servers_field = "$child_servers"
  addresses_field = "$addresses"

  fn as_child(self) -> Child {
    Child { zone: @domain, ttl: 0, name_servers: @hosts, addresses: @dns.1 }
  }
}

fn main() {
  entry = Entry { domain: Name("example.com") }
  Console.print("{delegation.check(entry, entry).size}")
}
END
  stet build "$folder/main.stet" --dev -o "$folder/main" > "$folder/log" 2>&1
)

# Expects the build to stop with this message when one declaration is replaced.
refused() {
  if build "$1" || ! grep -qF "$2" "$folder/log"; then
    echo "With $1, the build didn't stop with: $2"
    cat "$folder/log"
    exit 1
  fi
}

build || { cat "$folder/log"; exit 1; }

refused 'field_rules=Rule.bytes(max: 9)' "Rule.bytes can't be checked on the type of \`ttls\`."
refused 'case_rules=Rule.items(max: 9)' "Rule.items can't be checked on the type of \`fixed\`."
refused 'field_rules=Rule.number(min: 9, max: 8)' "No value of \`ttls\` can keep its Rule.number."
refused 'field_rules=Rule.items(max: -1)' "No value of \`ttls\` can keep its Rule.items."
refused 'case_rules=Rule.number(min: 9, max: 8)' "No value of \`fixed\` can keep its Rule.number."

refused zone=zone "The parent record has no field \`zone\`."
refused servers=hosts.first "The parent record has no field \`hosts.first\`."
refused zone=dns. "The parent record has no field \`dns.\`."
refused servers=domain "The parent record's field \`domain\` isn't a list"
refused glue=dns "The parent record's field \`dns\` isn't a list"
refused ds=signers "The parent record has no field \`signers\`."
refused ds= "The parent record has no field \`\`."
refused ds=domain "The parent record's field \`domain\` isn't a list"
refused child_servers=refresh "The child record's field \`refresh\` isn't a list"
refused addresses=dns.0 "The child record's field \`dns.0\` isn't a list"

#!/bin/sh
# The package's proofs mustn't become a user's job. A program with a wide record of its own has to
# be released without proving any of them.
set -e
package=$PWD
folder=$(mktemp -d)
trap 'rm -r "$folder"' EXIT
cd "$folder"

stet new . tool empty > /dev/null
stet add "$package" dns/delegation > /dev/null
rm -f src/main.tests test/*

cat > src/main.stet <<END
import dns/delegation { Checked, Child, DnsKey, Ds, Name, Parent, ParentRecord, Rule }

data Wide {
  names: List<Name> = [],
$(for n in $(seq 30); do echo "  number$n: Int = 0,"; done)
}

Wide is Checked { number30 as [Rule.number(min: 1)] }

data Request { zone: Name, hosts: List<Wide>, signers: List<Ds> }

Request is ParentRecord {
  name_servers_field = "hosts"
  glue_field = "hosts"
  ds_field = "signers"

  fn as_parent(self) -> Parent {
    Parent { zone: @zone, ttl: 0, name_servers: @hosts.flat_map(host => host.names), ds: @signers }
  }
}

fn main() {
  for problem in delegation.check_fields(Wide {}, "it") { Console.print("{problem}") }

  zone = Name("a.com")
  key = DnsKey.read("257 3 15 AAE=") else panic("a bad key")
  ds = Ds.from_key(zone, key) else panic("a bad zone")
  request = Request { zone, hosts: [Wide { names: [Name("b.net")], number30: 1 }], signers: [ds] }
  child = Child { zone, ttl: 0, name_servers: [] }
  for problem in delegation.check(request, child) { Console.print("{problem}") }
}
END

stet release
test "$(out/main)" = "it.number30: is 0, but must be at least 1
parent.hosts[0]: the child doesn't list b.net as a name server
parent.signers[0]: the child has no key 1041 with algorithm 15"

// A registry reads a request for a delegation, and checks it against its own rules and against what
// the child zone says.
import delegation { AddressRecord, Checked, Child, Name, Parent, ParentRecord, Rule }
import json { Json }

data Request { registrar: Text, zone: Name, ttl: Int, hosts: List<Name>, glue: List<AddressRecord> }

Request is Json

Request is Checked {
  registrar as [Rule.characters(min: 3, max: 16)]
  ttl as [Rule.number(min: 300, max: 172_800)]
  hosts as [Rule.items(min: 2, max: 13)]
}

Request is ParentRecord {
  name_servers_field = "hosts"

  fn as_parent(self) -> Parent {
    Parent { zone: @zone, ttl: @ttl, name_servers: @hosts, glue: @glue }
  }
}

const request_json: Str = embed "request.json"

fn main() {
  request = json.decode<Request>(request_json)
  child = Child {
    zone: Name("ample.com"),
    ttl: 3600,
    name_servers: [Name("ns1.ample.com"), Name("ns2.ample.com"), Name("ns.example.com")],
  }

  for problem in delegation.check(request, child) { Console.print("{problem}") }
}

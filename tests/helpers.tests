// What the tests share: ways to build a delegation from text, and to read its report.
import addr { Addr }
import delegation { AddressRecord, Child, ChildRecord, DnsKey, Ds, Name, Parent, ParentRecord }

// A key of example.com, its DS, the DS that it would have in example.net, and its SHA-1 DS.
pub const key = "257 3 15 l02Woi0iS8Aa25FQkUd9RMzZHJpBoRQwAQEX1SxZJA4="
pub const good = "3613 15 2 3AA5AB37EFCE57F737FC1627013FEE07BDF241BD10F3B1964AB55C78E79A304B"
pub const wrong = "3613 15 2 38ADFD7FC9629F5FB8F2FAEF76F59F43DC054A99AB7FCEF683D0C94C78C7CFB1"
pub const old_ds = "3613 15 1 B2C63605467C4A40942B47A953E9C0D38F81083A"

pub const wrong_digest = "the DS for key 3613 has the wrong digest"

pub fn report(parent: any ParentRecord, child: any ChildRecord) -> List<Text> {
  delegation.check(parent, child).map(problem => "{problem}")
}

pub fn name_of(text: Str) -> Name { Name.read(text) else panic("a bad escape") }
pub fn address_of(text: Str) -> Addr { addr.parse(text) else panic("a bad address") }
pub fn ds_of(text: Str) -> Ds { Ds.read(text) else panic("a bad DS") }
pub fn key_of(text: Str) -> DnsKey { DnsKey.read(text) else panic("a bad key") }

// Each glue record is written as "ns.example.com=192.0.2.1", or as just the first server's address.
pub fn parent_of(
  servers: [Str] = ["ns.b.net"],
  glue: [Str] = [],
  zone: Str = "example.com",
  ds: [Str] = [],
) -> Parent {
  Parent {
    zone: name_of(zone),
    ttl: 3600,
    name_servers: servers.map(name_of),
    glue: glue.map(text => record_of(if text.has('=') { text } else { "{servers[0]}={text}" })),
    ds: ds.map(ds_of),
  }
}

pub fn child_of(
  servers: [Str] = ["ns.b.net"],
  addresses: [Str] = [],
  zone: Str = "example.com",
  keys: [Str] = [],
) -> Child {
  Child { ..child_like(parent_of(servers, addresses, zone)), keys: keys.map(key_of) }
}

// A child with the same zone, name servers and addresses as the parent.
pub fn child_like(parent: Parent) -> Child {
  Child { zone: parent.zone, ttl: 3600, name_servers: parent.name_servers, addresses: parent.glue }
}

// Reads a text such as "ns.example.com=192.0.2.1".
pub fn record_of(text: Str) -> AddressRecord {
  (name, address) = text.cut('=')
  AddressRecord {
    name: name_of(name),
    ttl: 3600,
    address: address_of(address else panic("no address")),
  }
}

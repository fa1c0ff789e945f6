// What each side of a delegation says about it.
import addr { Addr }
import ./fields { Checked, field_place, list_place }
import ./names { Name }
import ./places { Place }
import ./rules { Rule }

// RFC 2181, section 8, allows this many seconds.
const ttl_rule = Rule.number(min: 0, max: 2_147_483_647)

// An A or AAAA record.
pub data AddressRecord { name: Name, ttl: Int, address: Addr }

// What the parent zone would publish. `ttl` is that of the name-server records, in seconds.
pub data Parent { zone: Name, ttl: Int, name_servers: List<Name>, glue: List<AddressRecord> = [] }

// What the child zone says about itself. `addresses` may have other hosts than its name servers.
pub data Child {
  zone: Name,
  ttl: Int,
  name_servers: List<Name>,
  addresses: List<AddressRecord> = [],
}

AddressRecord is Checked { ttl as [ttl_rule] }
Parent is Checked { ttl as [ttl_rule] }
Child is Checked { ttl as [ttl_rule] }

// A record for the parent's side, with the fields and rules that a registry chooses.
pub trait ParentRecord: Checked {
  // Problems are reported at these fields. The build stops if the record doesn't have them, or if
  // the last two aren't lists.
  const zone_field: Str = "zone"
  const name_servers_field: Str = "name_servers"
  const glue_field: Str = "glue"

  // Returns what's compared with the child. Each list has to be in the same order as its field.
  // Only the record's own rules are checked, and not those of what's returned.
  as_parent(self) -> Parent uses nothing
}

// The same for the child's side.
pub trait ChildRecord: Checked {
  const zone_field: Str = "zone"
  const name_servers_field: Str = "name_servers"
  const addresses_field: Str = "addresses"

  as_child(self) -> Child uses nothing
}

pub Parent is ParentRecord {
  fn as_parent(self) -> Parent { self }
}

pub Child is ChildRecord {
  fn as_child(self) -> Child { self }
}

// Where one side's record keeps each thing that's compared.
pub data Layout { zone: Place, name_servers: Place, addresses: Place }

pub const parent_layout<P: ParentRecord>: Layout = Layout {
  zone: field_place<P>("parent", P.zone_field),
  name_servers: list_place<P>("parent", P.name_servers_field),
  addresses: list_place<P>("parent", P.glue_field),
}

pub const child_layout<C: ChildRecord>: Layout = Layout {
  zone: field_place<C>("child", C.zone_field),
  name_servers: list_place<C>("child", C.name_servers_field),
  addresses: list_place<C>("child", C.addresses_field),
}

// What each side of a delegation says about it.
import addr { Addr }
import ./dnssec { DnsKey, Ds }
import ./fields { Checked, ListField, field_path, list_field, list_path }
import ./limits { ttl_rule }
import ./names { Name }
import ./places { Place, Step }

// An A or AAAA record.
pub data AddressRecord { name: Name, ttl: Int, address: Addr }

pub spec fn gives(records: [AddressRecord], name: Name, address: Addr) -> Bool {
  any record in records { record.name == name and record.address == address }
}

// What the parent zone would publish. `ttl` is that of the name-server records, in seconds.
pub data Parent {
  zone: Name,
  ttl: Int,
  name_servers: List<Name>,
  glue: List<AddressRecord> = [],
  ds: List<Ds> = [],
}

// What the child zone says about itself. `addresses` may have other hosts than its name servers.
pub data Child {
  zone: Name,
  ttl: Int,
  name_servers: List<Name>,
  addresses: List<AddressRecord> = [],
  keys: List<DnsKey> = [],
}

// What a Parent and a Child have in common.
pub data Side { zone: read Name, ttl: Int, name_servers: [Name], addresses: [AddressRecord] }

pub fn parent_side(it: Parent) -> Side {
  Side { zone: it.zone, ttl: it.ttl, name_servers: it.name_servers, addresses: it.glue }
}

pub fn child_side(it: Child) -> Side {
  Side { zone: it.zone, ttl: it.ttl, name_servers: it.name_servers, addresses: it.addresses }
}

AddressRecord is Checked { ttl as [ttl_rule] }
Parent is Checked { ttl as [ttl_rule] }
Child is Checked { ttl as [ttl_rule] }

// A record for the parent's side, with the fields and rules that a registry chooses.
pub trait ParentRecord: Checked {
  // Problems are reported at these fields. The build stops if the record doesn't have them, or if
  // the last two aren't lists.
  const zone_field: Str = "zone"
  const name_servers_field: Str = "name_servers"
  const glue_field: Str = "glue"

  // The list that the DS records come from. It's a problem if `as_parent` returns fewer than the
  // list has items. If none is named, nothing is counted, and their problems are reported at the
  // whole record.
  const ds_field: Str? = none

  // Returns what's compared with the child. An entry's problem is reported at the same item of
  // the field if the two lists are equally long and that item holds the problem's name or DS,
  // and otherwise at the whole field. What's returned is held to DNS's own limits too.
  as_parent(self) -> Parent uses nothing
}

// The same for the child's side.
pub trait ChildRecord: Checked {
  const zone_field: Str = "zone"
  const name_servers_field: Str = "name_servers"
  const addresses_field: Str = "addresses"

  as_child(self) -> Child uses nothing
}

pub Parent is ParentRecord {
  ds_field = "ds"

  fn as_parent(self) -> Parent { self }
}

pub Child is ChildRecord {
  fn as_child(self) -> Child { self }
}

// Where one side's record keeps each thing that's compared.
pub data Layout<R: Checked> {
  whole: Place,
  zone: Place,
  name_servers: ListField<R>,
  addresses: ListField<R>,
  ds: ListField<R>,
}

pub fn parent_layout<P: ParentRecord>(parent: P) -> Layout<P> {
  layout(parent, "parent", parent_paths<P>)
}

pub fn child_layout<C: ChildRecord>(child: C) -> Layout<C> {
  layout(child, "child", child_paths<C>)
}

fn layout<R: Checked>(record: R, root: Str, paths: Paths) -> Layout<R> {
  Layout {
    whole: Place.at(root, []),
    zone: Place.at(root, paths.zone),
    name_servers: list_field(record, root, paths.name_servers),
    addresses: list_field(record, root, paths.addresses),
    ds: list_field(record, root, paths.ds),
  }
}

// The part of a layout that's worked out as the program is built. If a record names no list
// for DS records, that path is empty, so it leads to the whole record, which has no items.
data Paths {
  zone: List<Step>,
  name_servers: List<Step>,
  addresses: List<Step>,
  ds: List<Step> = [],
}

const parent_paths<P: ParentRecord>: Paths = Paths {
  zone: field_path<P>("parent", P.zone_field),
  name_servers: list_path<P>("parent", P.name_servers_field),
  addresses: list_path<P>("parent", P.glue_field),
  ds: if P.ds_field is some(field) { list_path<P>("parent", field) } else { [] },
}

const child_paths<C: ChildRecord>: Paths = Paths {
  zone: field_path<C>("child", C.zone_field),
  name_servers: list_path<C>("child", C.name_servers_field),
  addresses: list_path<C>("child", C.addresses_field),
}

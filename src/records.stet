// What each side of a delegation says about it.
import addr { Addr }
import ./fields { Checked }
import ./names { Name }
import ./rules { Rule }

// RFC 2181, section 8, allows this many seconds.
const ttl_rule = Rule.number(min: 0, max: 2_147_483_647)

// An A or AAAA record.
pub data AddressRecord { name: Name, ttl: Int, address: Addr }

// What the parent zone would publish. `ttl` is that of the name-server records, in seconds.
pub data Parent { zone: Name, ttl: Int, name_servers: List<Name>, glue: List<AddressRecord> = [] }

// What the child zone says about itself. `addresses` may have other hosts than its name servers.
pub data Child {
  zone: Name,
  ttl: Int,
  name_servers: List<Name>,
  addresses: List<AddressRecord> = [],
}

AddressRecord is Checked { ttl as [ttl_rule] }
Parent is Checked { ttl as [ttl_rule] }
Child is Checked { ttl as [ttl_rule] }

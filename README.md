# delegation

This Stet package checks a DNS delegation before a registry publishes it. You give it the parent zone's record and the child's, and it returns every problem with its place. It does no I/O, and needs no grants.

It looks for four kinds of problem, and reports them in this order. No problem stops the check.
1. A field *breaks a rule* that its record declares.
2. A name or a time-to-live is *beyond DNS's limits*.
3. The parent's side has a *defect*, which would break the delegation even if the child agreed.
4. The two sides *disagree* about the zone, its name servers, their glue or its keys.

## Checking a delegation
Add the package to your program with `stet add PATH/TO/THIS/FOLDER dns/delegation`, and call `check`. The delegation passes if the list is empty.

```stet
import dns/delegation { Child, Name, Parent }

fn main() {
  zone = Name("ample.com")
  name_servers: List<Name> = [Name("NS1.ample.com"), Name("ns.example.com")]
  parent = Parent { zone, ttl: -1, name_servers, glue: [] }
  child = Child { zone, ttl: 3600, name_servers, addresses: [] }

  for problem in delegation.check(parent, child) { Console.print("{problem}") }
}
```
```
parent.ttl: is -1, but must be 0 to 2147483647
parent.name_servers[0]: ns1.ample.com is inside the zone, but has no glue
```

`glue` and `addresses` are lists of `AddressRecord { name, ttl, address }`, where the address is std's `addr.Addr`. A signed delegation also has `Parent.ds` and `Child.keys`. All four are empty unless you give them.

### With a record of your own
Declare your rules in a `Checked` line. Then give the record a *conversion*, by making it a `ParentRecord` with `as_parent` or a `ChildRecord` with `as_child`.

```stet
import dns/delegation { AddressRecord, Checked, Child, Name, Parent, ParentRecord, Rule }

data Request { zone: Name, ttl: Int, hosts: List<Name>, glue: List<AddressRecord> }

Request is Checked {
  ttl as [Rule.number(min: 300, max: 172_800)]
  hosts as [Rule.items(min: 2, max: 13), Rule.bytes(max: 100)]
}

Request is ParentRecord {
  name_servers_field = "hosts"  // Name any field that isn't called what it is in Parent.

  fn as_parent(self) -> Parent {
    Parent { zone: @zone, ttl: @ttl, name_servers: @hosts, glue: @glue }
  }
}

fn main() {
  request = Request { zone: Name("ample.com"), ttl: 300, hosts: [Name("ns.ample.com")], glue: [] }
  child = Child { zone: request.zone, ttl: 3600, name_servers: request.hosts }

  for problem in delegation.check(request, child) { Console.print("{problem}") }
}
```
```
parent.hosts: has 1 item, but must have 2 to 13
parent.hosts[0]: ns.ample.com is inside the zone, but has no glue
```

`check_fields(record, "root")` checks only one record's field rules. To see a record that's read from JSON, run `stet run demo/main.stet`.

## What's proved
These statements are proved for `Parent` and `Child`, and for your own records unless they say otherwise. With your own, they cover only calls that return. Field rules aside, they also go by what your conversion gives, and not by the record.

**Names**
- `Name(text)` has just the labels that the text spells, and fails exactly for a bad escape.
- A name is inside a zone exactly when its last labels are the zone's, ignoring ASCII case. So ns.example.com isn't inside ample.com. Names are equal exactly when all their labels match in that way.

**Glue and the comparison**
- Glue is asked for exactly when one of the parent's name servers is inside the zone and has none. It's called extra exactly when its name is outside.
- There's no disagreement exactly when all of these hold:
  - The zones match, and both sides list the same name servers, and at least one.
  - Each name server inside the zone has glue with just the child's addresses, and there's no other glue.
  - No DS has a flaw.
- Each disagreement is reported once for each entry that has it, and none is made up.

**Defects and DNS's limits**
- A delegation never passes with a defect, or with a label, a name or a time-to-live beyond DNS's limits.
- Each defect is reported once for each entry that has it, or once for the zone or the list of DS records. None is made up.
- Each breach of the limits is reported once for each side, with the size or number that was found, and none is made up. Just two kinds are left out: a number that one of the record's number rules is reported for, and a name that's found as a `Name` in a record that breaks a rule.

**DS records**
- `Ds.from_key` returns the DS that's described below, going by std's definition of SHA-256.
- Each DS gets just the flaw that the table below gives it. So a DS that matches a usable key is never reported, and nor is a SHA-1 DS of 20 bytes whose algorithm has such a match. A SHA-1 DS of any other length always is.
- A delegation never passes unless each algorithm in its DS records has a DS that matches a usable key.
- SHA-1 DS records never change which others are reported, or why.

**Field rules**
- In `Parent` and `Child`, each broken rule is reported exactly once, at its place and with what was found. A rule that holds never is.
- `check` begins with just what `check_fields` finds in the parent and then in the child, and reports no other broken rule. A `Rule` has the limits that it was declared with.

**Places**
- In `Parent` and `Child`, the place of a disagreement or a defect leads to the very entry that has it. In your own records, it's the item or the whole field, as "Places" says below.

**Panics**
- `check` always returns for a `Parent` and a `Child`, unless memory runs out. Reading a name, a DS or a key never panics or hangs, and nor does printing a problem.

### What's only tested
Four jobs in your own records are only tested. The sample records in proofs/ go through the same code, but their proofs don't cover yours.

| The job | What's proved for a sample record |
|-|-|
| Finding its broken rules | With every kind of field, each is reported exactly once, at its place, and none is made up. |
| Finding a named list and its length | Nothing passes with fewer DS records than the list has. With no list, a DS problem is put at the whole record. |
| Searching an item for a name or a DS | No disagreement, defect or bad name is put at an item that doesn't hold its name or DS. |
| Finding its `Name`s, so that a bad one isn't reported twice | Nothing is proved. |

These are only tested too:
- The order of problems, apart from broken rules coming first.
- Where a `beyond_limit` problem is put, and the number that a place gives to an unnamed value, as in `refresh.fixed.0`.
- How anything prints, how a DS or a key is read, and how JSON reads a name.
- That a wrong declaration stops the build.
- That time grows in step with the input and the problems, whose places are as long as the record is deep. It takes about a second to check 200,000 name servers, less for as many DS records and keys, and about two for 500,000 defects.

## Finer points

### Faults
A `Problem` has a `place` and one of these as its `fault`.

| Fault | Meaning |
|-|-|
| `broken_rule` | A field breaks a rule. DNS's limits are rules of every `Name`, and of each `ttl` in the package's own records. |
| `beyond_limit` | Your conversion returned a value that's beyond DNS's limits. The fault holds a `Breach`, which is `long_name`, `bad_label` or `bad_ttl`. |
| `invisible_byte` | The parent's zone has a byte outside 33 to 126. A zone needn't be a host name. |
| `not_a_host_name` | One of the parent's name servers isn't a host name. That takes two labels or more, only ASCII letters, digits and hyphens anywhere in them, and a last label that isn't all digits. |
| `repeated_name_server` | One of the parent's name servers equals an earlier one. A repeat in any other list is no problem. |
| `unreachable_glue` | A glue address is 0.0.0.0, `::` or `::1`, or is in 127.0.0.0/8, 169.254.0.0/16, 224.0.0.0/4, fe80::/10 or ff00::/8. One in ::ffff:0:0/96, 64:ff9b::/96 or 2002::/16 is judged by the IPv4 address that it carries. Any other passes, even a private one. |
| `dropped_ds` | Your conversion returned fewer DS records than the list that you named for them has items. |
| `different_zone` | The two records are for different zones. |
| `no_name_servers` | The parent lists no name server. |
| `not_listed_by_child`, `not_listed_by_parent` | Only one side lists a name server. |
| `missing_glue` | One of the parent's name servers is the zone or lies below it, and has no glue. |
| `extra_glue` | There's glue for a name outside the zone. |
| `unused_glue` | There's glue for a name in the zone that isn't one of the parent's name servers. |
| `glue_not_in_child`, `address_not_in_glue` | A name server's required glue has other addresses than the child gives it. |
| `bad_ds` | A DS has a flaw. The fault holds the `Ds` and a `DsFlaw`. |

The five from `invisible_byte` to `dropped_ds` are the defects. They come in the table's order, and each kind in its list's order. A defect hides no other problem, so glue that can't be reached still counts as glue. A name that's beyond DNS's limits gets neither `invisible_byte` nor `not_a_host_name`, but can have the other defects.

### Names and DNS's limits
`Name(text)` reads a name as a zone file spells it, and `Name.from_labels` takes raw bytes. Both put ASCII letters in lower case.

A label has to have 1 to 63 bytes, a name at most 255 in a DNS message, and a time-to-live has to be 0 to 2147483647. What your conversion returns is held to these limits too, and gets a `beyond_limit` problem unless your record's own rules have reported that value. So `Parent` and `Child` never get one.
- Each bad value is reported once for its side, where it first comes. The parent comes first, and the order is the zone, the time-to-live, the name servers, and then each address record's name and time-to-live.
- A name gets `long_name` if it's too long, and then `bad_label` for its first bad label only.

The package can't tell which field a converted value came from, so it goes by the value alone.
- Mending one problem may uncover another. If two hosts have a time-to-live of -5, only the first is reported, and neither is if some other field's rule is reported for -5.
- One mistake may be reported twice. That happens if a Text breaks a rule of its own too, or if the conversion changes a bad value, as by turning minutes into seconds.
- A place may be only near the value. A time-to-live that your glue takes from elsewhere is still put at the glue.

### Signed delegations
The parent has a list of `Ds { key_tag, algorithm, digest_type, digest }`, and the child a list of `DnsKey { flags, protocol, algorithm, public_key }`.

```stet
import dns/delegation { DnsKey, Ds, Name }

fn main() {
  key = DnsKey.read("257 3 15 l02Woi0iS8Aa25FQkUd9RMzZHJpBoRQwAQEX1SxZJA4=") else panic("a bad key")
  if Ds.from_key(Name("example.com"), key) is some(ds) { Console.print("{ds}") }
}
```
```
3613 15 2 3AA5AB37EFCE57F737FC1627013FEE07BDF241BD10F3B1964AB55C78E79A304B
```

`Ds.read` and `DnsKey.read` take three decimal numbers, and then the digest in hex of either case, or the key in padded base64. White space may also come at either end or inside the last part. They return none for anything else, or for too large a number. JSON has each as that text.

`Ds.from_key` takes any key, and gives its tag (RFC 4034, appendix B, even for algorithm 1), its algorithm and its SHA-256 digest (RFC 4509). It returns none exactly for a zone that's beyond DNS's limits.

A DS *matches* a key if it's the one made from that key and the parent's zone. A key is *usable* if its protocol is 3, its zone flag (256) is set and its revoke flag (128) isn't. Digest type 1 is SHA-1, and type 2 is SHA-256. The first row that applies to a DS decides.

| If | Its `DsFlaw` is |
|-|-|
| It matches a usable key of the child. | none |
| It has type 1 and 20 bytes, and its algorithm also has a DS of another type or length. | none, since it's passed over |
| It has type 1 and isn't 20 bytes, or has type 2 and isn't 32. | `wrong_digest_size` |
| Its type isn't 2. | `unknown_digest_type` |
| It matches a key of the child that isn't usable. | `unusable_key` |
| The child has a key with its tag and algorithm. | `wrong_digest` |
| Another DS with its algorithm matches a usable key. | none, to allow for a rollover |
| No other row applies. | `missing_key` |

DS problems come last. A key without a DS is never a problem. The check has these limits:
- A SHA-1 digest isn't checked, so a wrong one may pass, and the child needn't have its key.
- A DS that's neither SHA-1 nor SHA-256 is reported even if it's right.
- No signature is checked, so a key that passes may not be signing the zone.
- No public key's form is checked, so any bytes pass for a key of any algorithm.

### Field rules
- `Rule.number` limits an Int, i32, u32, u16 or u8, `Rule.bytes` a Name or a Text, `Rule.characters` a Text, and `Rule.items` a List. On a List, other rules apply to each item.
- A rule stops the build if it doesn't suit its field, has a `min` above its `max`, or limits a size to less than 0.
- Records, variants, optionals and lists are checked at any depth. A field may also be a Ds, a DnsKey, a Bool, an Addr, a Moment or a Date. Any other type, such as a Set, a Map or a u64, stops the build unless the `Checked` line says `skip field`, and then nothing in it is checked.
- If the record has private fields, add `may read` to that line.
- You can't put a rule on an `AddressRecord`'s `ttl`. A tighter limit on the glue's time-to-live takes a glue type of your own.
- A record that holds its own type can be nested deeply enough to use up the stack, which panics.

### Conversions
Nothing checks that a conversion is true to its record, so a host that it leaves out isn't compared, and the delegation may pass. Leave repeated hosts in too. `Rule.items` counts them, so if you remove them, one server may meet a rule that asks for two.

The one exception is the list that your DS records come from, if you name it with a line such as `ds_field = "signers"`. Then it's a defect to return fewer DS records than that list has items, and an absent list has none. This goes by the count alone, so a conversion that puts one DS in place of another isn't noticed. If you leave some out on purpose, don't name the list.

`json.decode` passes over a misspelled field. So a `Parent` with `"DS"` in place of `"ds"` has no DS records, which turns the DS check off. `json.decode_strict` refuses such a text.

### Places
The fields that you name for name servers, glue, addresses and DS records have to be lists, which may be optional, or the build stops. A name such as `"dns.hosts"` leads through records, tuples, optionals, a Box or a Frozen, and refined or distinct types, but not into a list or a variant.

A problem with one entry of a converted list is put at the same item of your list if the two are equally long and that item holds the entry's name or DS. Otherwise it's put at the whole field. An item *holds* a name or a DS if it, or any checked part of it, is that value or a text that reads as it. Two items that hold the same name may still be mistaken for each other.

A problem with the zone is put at the field that's named for it, and `dropped_ds` at the whole list. A `beyond_limit` problem with the side's own time-to-live is put at the whole record. So are DS problems if you name no list, even if the record has a field called `ds`.

# delegation

A Stet package that checks a DNS delegation before a registry publishes it. Give it the parent's record and the child's, and it returns every problem with its place. It checks the rules declared on the records' fields, then DNS's own limits, then the parent's side for defects, and then that the two sides agree, including the parent's DS records and the child's keys. It does no I/O, and needs no grants.

Add it to your program with `stet add PATH/TO/THIS/FOLDER dns/delegation`.

```stet
import dns/delegation { Child, Name, Parent }

fn main() {
  zone = Name("ample.com")
  name_servers: List<Name> = [Name("NS1.ample.com"), Name("ns.example.com")]
  parent = Parent { zone, ttl: -1, name_servers, glue: [] }
  child = Child { zone, ttl: 3600, name_servers, addresses: [] }

  for problem in delegation.check(parent, child) { Console.print("{problem}") }
}
```
```
parent.ttl: is -1, but must be 0 to 2147483647
parent.name_servers[0]: ns1.ample.com is inside the zone, but has no glue
```

`glue` and `addresses` are lists of `AddressRecord { name, ttl, address }`, where the address is std's `addr.Addr`. `Name(text)` reads a name as a zone file spells it, and fails only for a bad `\` escape. `Name.from_labels` takes raw bytes. Both put ASCII letters in lower case.

## What it reports
A `Problem` has a `place` and a `fault`.

| Fault | Meaning |
|-|-|
| `broken_rule` | A field breaks a rule. Each label has to have 1 to 63 bytes, and each name at most 255 in a DNS message. The package's own records allow a time-to-live of 0 to 2^31 - 1. |
| `beyond_limit` | Your conversion returned a name or a time-to-live that's beyond those limits. It holds a `Breach`, which is `long_name`, `bad_label` or `bad_ttl`. |
| `invisible_byte` | A label of the parent's zone has a byte that isn't visible ASCII, which is 33 to 126. A zone needn't be a host name. |
| `not_a_host_name` | One of the parent's name servers isn't a host name. That takes two labels or more, only ASCII letters, digits and hyphens in them, and a last label that isn't all digits. |
| `repeated_name_server` | One of the parent's name servers equals an earlier one. `Rule.items` still counts it. |
| `unreachable_glue` | A glue record's address is 0.0.0.0, `::` or `::1`, or is in 127.0.0.0/8, 169.254.0.0/16, 224.0.0.0/4, fe80::/10 or ff00::/8. One in ::ffff:0:0/96, 64:ff9b::/96 or 2002::/16 is judged by the IPv4 address that it carries. Any other passes, even a private one. |
| `dropped_ds` | Your conversion returned fewer DS records than the list that you named for them has items. |
| `different_zone` | The two records are for different zones. |
| `no_name_servers` | The parent lists no name server. |
| `not_listed_by_child`, `not_listed_by_parent` | Only one side lists a name server. |
| `missing_glue` | One of the parent's name servers is the zone or lies below it, and has no glue. |
| `extra_glue` | There's glue for a name outside the zone. |
| `unused_glue` | There's glue for a name in the zone that isn't one of the parent's name servers. |
| `glue_not_in_child`, `address_not_in_glue` | A name server's required glue has other addresses than the child gives it. |
| `bad_ds` | A DS matches no usable key of the child. It holds the `Ds`, and a `DsFlaw` that says why. |

### Defects
The five faults from `invisible_byte` to `dropped_ds` are *defects*, which break a delegation even if the two sides agree. They're judged on the parent's side only, as its conversion gives it, and `check_fields` never has them.

- They come after what's beyond DNS's limits and before the disagreements, in the table's order, and within a kind in the list's order.
- The zone's defect is put at the field that's named for it. An entry's goes where a disagreement about that entry would.
- A name that's beyond DNS's limits is reported as that, so it gets neither `invisible_byte` nor `not_a_host_name`.
- A defect hides no other problem, so glue that can't be reached still counts as glue.
- A repeat in any other list is no problem. Nor is one that your conversion removes, though `Rule.items` has counted it. So leave repeats in, or one server may meet a rule that asks for two.

## Signed delegations
`Parent.ds` is a list of `Ds { key_tag, algorithm, digest_type, digest }`, and `Child.keys` a list of `DnsKey { flags, protocol, algorithm, public_key }`. Both are empty unless given.

```stet
key = DnsKey.read("257 3 15 l02Woi0iS8Aa25FQkUd9RMzZHJpBoRQwAQEX1SxZJA4=") else panic("a bad key")
if Ds.from_key(Name("example.com"), key) is some(ds) { Console.print("{ds}") }
```
```
3613 15 2 3AA5AB37EFCE57F737FC1627013FEE07BDF241BD10F3B1964AB55C78E79A304B
```

- `Ds.read` and `DnsKey.read` take three decimal numbers, and then the digest in hex of either case, or the key in padded base64. White space separates these, and may come at either end or inside the last. They return none for anything else, or too large a number. JSON has each as that text.
- `Ds.from_key` gives the key's tag (RFC 4034, appendix B, with no exception for algorithm 1), its algorithm, digest type 2 and the SHA-256 digest of RFC 4509. It returns none for a zone that's beyond DNS's limits.

A DS *matches* a key if it's the one made from that key and the parent's zone. A key is *usable* if its protocol is 3, its zone flag (256) is set and its revoke flag (128) isn't. A DS that matches a usable key of the child has no problem, and a SHA-1 DS has its own rule below. Any other gets the first of these that applies.

| DsFlaw | Meaning |
|-|-|
| `unknown_digest_type` | Its digest type isn't 2. |
| `wrong_digest_size` | Its digest isn't 32 bytes. |
| `unusable_key` | It matches a key of the child's that isn't usable. |
| `wrong_digest` | The child has a key with its tag and algorithm. |
| `missing_key` | The child has no such key. To allow for a rollover, this is left out if another DS with that algorithm matches a usable key. |

A SHA-1 DS, which has digest type 1, gets `wrong_digest_size` if its digest isn't 20 bytes. Otherwise it's passed over, and the child needn't have its key. But it never counts as a match, so if all of an algorithm's DS records are SHA-1 ones of 20 bytes, each gets `unknown_digest_type`.

DS problems come after all other problems, in the list's order, and each repeat of a DS is reported. A key without a DS is never a problem.

The check has these limits:
- A SHA-1 digest isn't checked, so a wrong one may pass.
- No type but SHA-1 and SHA-256 is accepted, so a DS of another type is reported even if it's right.
- No signature is checked, so a key that passes may not be signing the zone.
- No public key's form is checked, so any bytes pass for a key of any algorithm.

## Your own records and rules
Declare rules on any record's fields. To pass it to `check`, also make it a `ParentRecord`, or a `ChildRecord` with `as_child`. `check_fields(record, "root")` checks just one record's rules.

```stet
import dns/delegation { AddressRecord, Checked, Name, Parent, ParentRecord, Rule }

data Request { zone: Name, ttl: Int, hosts: List<Name>, glue: List<AddressRecord> }

Request is Checked {
  ttl as [Rule.number(min: 300, max: 172_800)]
  hosts as [Rule.items(min: 2, max: 13), Rule.bytes(max: 100)]
}

Request is ParentRecord {
  name_servers_field = "hosts"  // Name any field that isn't called what it is in Parent.

  fn as_parent(self) -> Parent {
    Parent { zone: @zone, ttl: @ttl, name_servers: @hosts, glue: @glue }
  }
}
```

- `Rule.number` limits an Int, i32, u32, u16 or u8, `Rule.bytes` a Name or a Text, `Rule.characters` a Text, and `Rule.items` a List. On a List, other rules apply to each item. A rule that doesn't suit its field stops the build, and so does one whose `min` is above its `max`, or that limits a size to less than 0.
- To name the list that your DS records come from, add a line such as `ds_field = "signers"` for `ParentRecord`. Without one, their problems are put at the whole record, even if it has a field called `ds`.
- If `as_parent` returns fewer DS records than that list has items, it's reported once, at the whole field. An absent list has no items. This goes by the count alone, so a conversion that puts one DS in place of another isn't noticed, and no other list is counted. A record that leaves some DS records out on purpose shouldn't name its list.
- The fields that are named for name servers, glue, addresses and DS records have to be lists, which may be optional, or the build stops. A name such as `"dns.hosts"` leads through records, tuples, optionals, a Box or a Frozen, and refined or distinct types, but not into a list or a variant.
- A disagreement about an entry of a converted list is put at the same item of your field only if the two lists are equally long and that item holds the name or the DS that the problem speaks of. Otherwise it's put at the whole field. An item holds a name if the item, or any part of it that's checked, is that name, or is a text that reads as that name, and the same goes for a DS. The package can't tell which item an entry came from, so two items that hold the same name may still be mistaken for each other.
- Records, variants, optionals and lists are checked at any depth. A field may also be a Ds, a DnsKey, a Bool, an Addr, a Moment or a Date. For any other, write `skip field` in the `Checked` line, and nothing in that field is checked. Add `may read` there if the record has private fields.

demo/main.stet reads such a record from JSON and checks it. Run it with `stet run demo/main.stet`.

### DNS's own limits
However your record keeps its values, `check` holds what `as_parent` and `as_child` return to 1 to 63 bytes for a label, 255 for a name, and 0 to 2147483647 for a time-to-live. These problems come after both sides' broken field rules and before the disagreements. `check_fields` never has them, and nor do `Parent` and `Child`.

```
parent.zone: a..com has a label of 0 bytes, but a label must have 1 to 63
parent: has a time-to-live of -5, but that must be 0 to 2147483647
```

- The parent comes before the child. In each, the order is the zone, the time-to-live, the name servers, and then each glue or address record's name and time-to-live.
- Each bad name or number is reported once for that side, where it first comes. A name gets `long_name` if it's too long, and then `bad_label` for its first bad label only.
- A name is left out if the side's own record has it as a checked `Name`, and a number if one of that record's number rules is reported for it.
- The zone's problem is put at the field that's named for it, and the name servers' time-to-live at the whole record. An entry's problem goes where a disagreement about that entry would.

The package can't tell which field a converted value came from, so it goes by the value alone. That has its limits:
- Mending one problem may uncover another with the same value. If two hosts have a time-to-live of -5, only the first is reported, and neither is if a rule on some other field is reported for -5. The delegation still doesn't pass.
- One mistake may be reported twice. A rule on a Text is another rule, so both are reported. So is a value that the conversion changes, as when it completes a bad `Name` or turns minutes into seconds.
- A place may be only near the value. A time-to-live that your glue takes from elsewhere in the record is still put at the glue's field or its item.

## What's proved
The proofs cover a call with your own records only if it returns. Field rules aside, they go by what your `as_parent` and `as_child` give. Apart from counting a named list of DS records, nothing checks that a conversion is true to its record. So a host that it leaves out isn't compared, and the delegation may pass.

**Names**
- `Name(text)` has just the labels that the text spells, in lower case, and fails exactly for a bad escape.
- A name is inside a zone exactly when its last labels are the zone's, ignoring ASCII case. Two names are equal exactly when all their labels match in that way.
- So a name without escapes is inside a zone exactly when its text is the zone's, or ends with a dot and the zone's, ignoring case and a final dot. Every name is inside the root, and ns.example.com isn't inside ample.com.

**The comparison,** with records of any type
- `check` reports missing glue for a name exactly when it's one of the parent's name servers, is inside the zone and has none. It reports extra glue exactly for the names that have glue and are outside the zone.
- Broken field rules, DNS's limits and defects aside, `check` finds no problem exactly when all of these hold:
  - The zones match, and both sides list the same name servers, and at least one.
  - Each name server inside the zone has glue with just the child's addresses, and there's no other glue.
  - Each DS matches a usable key, is let off for a rollover, or is a SHA-1 one of 20 bytes whose algorithm has a match.
- Each disagreement is reported once for each entry that has it, and none is made up. A DS with a flaw counts as a disagreement. For `Parent` and `Child`, its place leads to that very entry.

**Defects,** with records of any type
- A delegation never passes if one of the parent's name servers isn't a host name or is listed twice, or if its zone has a byte that isn't visible ASCII.
- A delegation never passes with glue at one of the addresses that are listed for `unreachable_glue`.
- A delegation never passes if your conversion gives fewer DS records than are found in the list that you named. Finding that list's length is only tested.
- Each defect is reported once for each entry that has it, or once for the zone or the DS list, and none is made up. For `Parent`, its place leads to that very entry or zone.

**DS records,** with records of any type
- `Ds.from_key` returns the DS that's described above, and none exactly for a zone beyond DNS's limits. This goes by std's definition of SHA-256.
- A delegation never passes unless each algorithm in its DS records has a DS that matches a usable key of the child.
- A DS that matches a usable key of the child is never reported. Any other gets just the flaw that "Signed delegations" gives it, if any.
- A SHA-1 DS whose digest isn't 20 bytes is always reported.
- A SHA-1 DS of 20 bytes is never reported if a DS with its algorithm matches a usable key.
- Adding, removing or changing SHA-1 DS records never changes which DS records of other types are reported, or with which flaw.

**Field rules**
- For `Parent` and `Child`, each broken rule is reported exactly once, at its place and with the number or size that was found, and a rule that holds never is. For your own records, that's only tested.
- With records of any type, `check` begins with just what `check_fields` finds in the parent and then in the child, and reports no other broken rule.
- A `Rule` has the limits that it was declared with.

**DNS's limits,** with records of any type
- A delegation never passes if either side has a label, a name or a time-to-live beyond them.
- Each breach of them is reported once for each side that has it, with the size or number that was found, and none is made up. Just two kinds are left out: a number that's reported for one of that record's number rules, and a name that's found as a `Name` in a record that breaks a rule. Finding those `Name`s in your record is only tested.
- `Parent` and `Child` never get a `beyond_limit` problem.

**Places in your own records**
- A disagreement about an entry, or its defect, is put at the same item of your list exactly when the two lists are equally long and that item is found to hold its name or DS. Otherwise it's put at the whole field. Finding your list, its length and what its items hold is only tested.

**No panics.** `check` always returns for a `Parent` and a `Child`, unless memory runs out. Reading a name, a DS or a key and printing a problem never panic or hang either. This isn't proved for your own records, and one that holds its own type can be nested deeply enough to use up the stack, which panics.

### Proved only for sample records
Your records go through the same code, but these proofs don't cover them.
- In a record that has every kind of field (proofs/own_record.stet), each broken rule is reported exactly once, at its place, and a rule that holds never is.
- In a record with a list of hosts (proofs/own_places.stet), a disagreement, a defect or a bad name is never put at a host that doesn't hold the name, whatever the conversions return. That record names no list for DS records, and their problems are always put at the whole record.
- In a record with a list of signers (the same file), a problem is never put at a signer that doesn't hold its DS, and nothing passes with fewer DS records than signers.

### What else is only tested
- Where a `beyond_limit` problem is put in your records, and that it's put where its value first comes.
- The number that a place gives to a value with no name, as in `refresh.fixed.0`.
- The order of problems, apart from what's said above.
- How names, places and problems print, and that a format such as JSON reads a name as `Name(text)` does.
- How a DS and a key are read from text or JSON, and how they print.
- That a wrong declaration stops the build.
- That time grows in step with the input and the problems, whose places are as long as the record is deep. A delegation with 200,000 name servers takes about a second, and one with 200,000 DS records and as many keys that share a tag takes less. One with 500,000 defects takes about two seconds.

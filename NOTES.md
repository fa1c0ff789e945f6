# Notes

## Open questions
None.

## Rules that must always hold
1. A name is inside a zone exactly when it is the zone or lies below it, label by label and ignoring ASCII case. So ns.example.com is never inside ample.com.
2. I'm asked for glue exactly when one of the parent's name servers is inside the zone and has none. Glue for a name outside the zone is always reported as extra.
3. A delegation never passes if the parent and the child disagree about the zone, its name servers or their glue addresses. Each disagreement is reported once for each entry that has it.
4. Each broken field rule is reported exactly once, and a rule that holds is never reported.
5. Each problem names the place where I can find it, so a disagreement is never put at an item that doesn't hold the name or the DS that it speaks of.
6. A delegation never passes if either side has a label, a name or a time-to-live beyond DNS's limits, however my records keep it. One that my record's own rules have reported isn't reported again, and README.md says how that's judged.
7. A delegation never passes with any of these defects:
   - One of the parent's name servers isn't a host name, or is listed twice.
   - The parent's zone has a byte that isn't visible ASCII.
   - Glue has an address that can't be reached. README.md lists those.
   - My conversion gives fewer DS records than the list that I named has.
8. A delegation never passes unless each algorithm in its DS records has a DS that matches a usable key of the child, and such a DS is never reported.
9. A SHA-1 DS whose digest isn't 20 bytes is always reported. No SHA-1 DS changes which DS records of other types are reported, or why.

## Other rules

### Names
- The 255 bytes of a name include one for each label and one for the root (RFC 1035), so the longest plain name has 253 characters.
- No name is relative, so "ns1" and "@" aren't completed with the zone.
- A name's final dot is optional, "." is the root, and "" is a name with one empty label, which is reported. A label may hold any bytes, and international names aren't converted.

### Field rules
- A rule that a field declares twice, or that its type declares too, is one rule. A name with two long labels breaks the label rule in two places.
- A rule on a variant's case applies to each of that case's values that it suits. In a list of lists, `Rule.items` limits only the outer one.
- An optional field that's absent breaks no rule, and a type's own `where` isn't a field rule.
- A record that holds its own type is checked at 100,000 levels, and panics at 1,000,000.

### The comparison
- The order of a list doesn't matter, and the two sides' times-to-live needn't match.
- If the zones differ, the parent's decides what's inside.
- A server that only the child lists is reported once, and its glue isn't asked for until the parent lists it.
- One address, IPv4 or IPv6, is enough for glue to be present. Missing glue is one problem, however many addresses the child has.
- Required glue that the child gives no address for is a problem. The child's addresses for other hosts are never compared.

### DS records and keys
- In the text of a DS or a key, white space is a space, a tab, a line feed, a carriage return or a form feed. A number may have leading zeros, but no sign. Base64 has the standard alphabet, and its unused last bits have to be 0.
- A DS with an empty digest, or a key with an empty public key, can be built, checked and saved as bytes, but its text is refused, in JSON too.
- If the parent's zone is beyond DNS's limits, no DS matches, so even a SHA-256 one for a key that the child has is reported as having the wrong digest.

### Reports
- The disagreements come in this order, and within each group in their list's order: different zones, no name servers, servers that only the parent lists, those that only the child lists, missing glue, extra or unused glue, addresses that only the glue has, those that only the child has, and DS records.
- If an entry has a disagreement or a defect, each repeat of it is reported, even where several are put at the same whole field.
- If a named list is absent, or is inside a part that is, its problems are put at its name.
- A place counts items from 0, and no number in a problem has commas.
- A name is printed with an escape for any byte that isn't visible ASCII. The blank name prints as nothing by itself, and as `""` in a problem, as does a name that is two quotation marks.
- Glue that can't be reached is reported with the address that it has, and not the IPv4 one that this carries.
- The count of DS records is always in the plural, as in "kept 0 of 1 DS records".
- The DS of a key whose protocol isn't 3 is reported in the same words as a revoked key's.

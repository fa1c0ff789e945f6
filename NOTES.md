# Notes

## Open questions
None.

## Rules that must always hold
1. A name is inside a zone exactly when it is the zone or lies below it, label by label and ignoring ASCII case. So ns.example.com is never inside ample.com.
2. I'm told that glue is missing exactly when one of the parent's name servers is inside the zone and has none.
3. Glue for a name outside the zone is always reported as extra, and I'm never asked for it.
4. A delegation never passes if the parent and the child disagree about the zone, its name servers or their glue addresses.
5. Each broken field rule is reported exactly once, and a rule that holds is never reported.
6. Each problem names the place where I can find it.
7. A disagreement is never put at an item that doesn't hold the name or the DS that it speaks of.
8. Each disagreement is reported once for each entry that has it.
9. A delegation never passes if either side has a label, a name or a time-to-live beyond DNS's limits, however my records keep it.
10. A bad name or time-to-live that my record's own rules have reported isn't reported again. README.md says how that's judged.
11. A delegation never passes unless each algorithm in its DS records has a DS that matches a usable key of the child.
12. A DS that matches a usable key of the child is never reported.
13. A SHA-1 DS whose digest isn't 20 bytes is always reported.
14. A SHA-1 DS never changes which DS records of other types are reported, or why.
15. A delegation never passes if one of the parent's name servers isn't a host name or is listed twice, or if its zone has a byte that isn't visible ASCII.
16. A delegation never passes if my conversion gives fewer DS records than the list that I named has.
17. A delegation never passes with glue at an address that can't be reached. README.md lists those.

## Other rules
- A server that only the child lists needs no glue, and is reported once, as not listed by the parent. Its glue is asked for when the parent lists it.
- The 255 bytes of a name count its size in a DNS message (RFC 1035), which adds a byte for each label and one for the root. So the longest plain name has 253 characters.
- A time-to-live is 0 to 2,147,483,647 seconds (RFC 2181). A registry declares tighter limits on its own record type.
- A field rule is a limit on a number or a size, written in the record's `Checked` line. It isn't a Stet `where`, since a record that breaks one can't exist to be checked.
- The order of a list doesn't matter, and a repeated entry is a problem only among the parent's name servers. If an entry has a disagreement or a defect, each repeat is reported, even where several are put at the same whole field.
- Broken field rules come first, the parent's before the child's, then what's beyond DNS's limits, and then the parent's defects. None of them stops the comparison. If the zones differ, the parent's decides what's inside.
- The disagreements follow in this order, and within each group in their list's order: different zones, no name servers, servers that only the parent lists, those that only the child lists, missing glue, extra or unused glue, addresses that only the glue has, those that only the child has, and DS records.
- One address, IPv4 or IPv6, is enough for glue to be present. Missing glue is one problem, however many addresses the child has.
- Required glue that the child gives no address for is a problem. The child's addresses for other hosts are never compared.
- The two sides' times-to-live needn't match.
- A rule that a field declares twice, or that its type declares too, is one rule. A name with two long labels breaks the label rule in two places.
- A rule on a variant's case applies to each of that case's values that it suits. In a list of lists, `Rule.items` limits only the outer one.
- An optional field that's absent breaks no rule. If a named list is absent, or is inside a part that is, its disagreements are still put at its name.
- A Set, a Map, an array, a Duration, a u64, an i16 or an i8 stops the build unless it's skipped. Name servers can't be kept in a Set, or inside a variant's case.
- There's no limit on how deeply a record is nested. One that holds its own type is checked at 100,000 levels, and panics at 1,000,000.
- No name is relative, so "ns1" and "@" aren't completed with the zone.
- A name's final dot is optional, "." is the root, and "" is a name with one empty label, which is reported. A label may hold any bytes, and international names aren't converted.
- A host name's label may begin or end with a hyphen. The root isn't a host name.
- A name server that's beyond DNS's limits is still reported if it's repeated, and so is its glue if that can't be reached.
- Glue that can't be reached is reported with the address that it has, and not the IPv4 one that this carries.
- The count of DS records is always in the plural, as in "kept 0 of 1 DS records".
- Reports print a name in lower case, and escape any byte that isn't visible ASCII. A place counts items from 0.
- The blank name prints as `""` in a problem, as does a name that is two quotation marks. By itself it prints as nothing.
- No number in a problem has commas.
- In the text of a DS or a key, white space is a space, a tab, a line feed, a carriage return or a form feed. A number may have leading zeros, but no sign. Base64 has the standard alphabet, and its unused last bits have to be 0.
- A DS with an empty digest, or a key with an empty public key, can be built, checked and saved as bytes, but its text is refused, in JSON too.
- A SHA-1 DS of 20 bytes is passed over if its algorithm has a DS of another type or length, even one that's reported. Problems elsewhere in the delegation have no bearing on that.
- A DS can be made from any key, even one that isn't usable.
- If the parent's zone is beyond DNS's limits, no DS matches, so even a SHA-256 one for a key that the child has is reported as having the wrong digest.
- The DS of a key whose protocol isn't 3 is reported in the same words as a revoked key's.
- No field rule applies to a DS or a key, though `Rule.items` limits a list of them.

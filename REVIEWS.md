# Reviews

## 2027-01-07, after "Let a SHA-1 DS through"
**No bug found.**

### What I tried
All of it went through a program of my own that imports the package.

- 40,000 drawn delegations, read from JSON, against a separate model in Python with its own SHA-1, SHA-256 and key tags. They had mixed case, escapes, the root, labels and names at their limits, extreme times-to-live, repeats, shared tags, revoked keys, and DS records of types 0, 1, 2 and 4 with right and wrong lengths. Every report had the same problems, places, order and words.
- Own records with a skipped field before those with rules, with refined, distinct, generic, boxed and optional fields, with rules on a variant's cases, and with rules declared in another module. Each broken rule was reported once. Five declarations that could have lost a rule all stopped the build.
- Thirteen kinds of large input, at 50,000 and 200,000 entries, such as names that differ only in where their dots are, one host with every address, a name of nothing but dots, and SHA-1 DS records kept as texts. Time grew about in step, and the slowest took 1.3 s. A record 100,000 levels deep was checked, and a program with a record of 65 fields and a variant of 30 cases was released.

### For the owner to decide
README.md or NOTES.md allows each of these, but each could hurt a user. Unless it says otherwise, the zone is example.com, both sides list ns.b.net, and the child's key, GOOD, OLD and WRONG are those of the SHA-1 ticket.

1. **A name server that can't be reached passes, if both sides spell it alike.** With `"ns1.example.com "` (a space or a line feed at the end) as the only server and no glue, there's no problem, since that name is outside the zone. Without the space, glue is asked for. `ns1`, `@`, `.` and `192.0.2.1` pass too, and so does `ns1.bücher.example` with no glue in `xn--bcher-kva.example`. Should a name server have to be a host name?
2. **What a conversion leaves out passes without a word.** A record that has WRONG in its list `ds`, and names that list in `ds_field`, has no problem if `as_parent` forgets `ds: @ds`. A conversion also has no way to report a text that it can't read. One that used `filter_map` passed with the DS `3613 15 2 ABC` and the host `ns\999.example.com`. Should a named list that converts to fewer entries, or to none, be reported?
3. **A SHA-1 DS of 20 bytes is still turned away if its algorithm has no other kind.** OLD alone gives `the DS for key 3613 has digest type 1, but only type 2 can be checked`. So does OLD with its algorithm changed to 8, beside GOOD. The ticket says to pass over every such DS, but that would break rule 11. This is the open question in NOTES.md.
4. **A SHA-384 DS is turned away, even beside one that matches.** GOOD with a DS of type 4 and 48 bytes gives `has digest type 4, but only type 2 can be checked`. The ticket asks for that, but these will have to be let through by hand, as SHA-1 ones were.
5. **Some DS records that can never work pass.** Beside GOOD, a SHA-1 DS with the tag 1 and a digest of zeros passes, and so does GOOD with its tag mistyped as 3631, which is taken for a rollover. A DS made from the one-byte key `257 3 15 AA==` passes alone if the child has that key, though nothing can be signed with it.
6. **Any address will do for glue.** An only name server with the glue 0.0.0.0 or 127.0.0.1 passes if the child gives the same.

## 2027-01-07, a second look
**No bug found.**

### What I tried
I looked where the review above didn't, through programs of my own that add the package with `stet add`.

- 437,000 texts, most of them damaged, each read as a name, a DS and a key against a separate reader in Python. They had Unicode spaces and digits, signs, numbers that overflow, bad padding and bad escapes. Both readers always agreed, and what was read came back the same from JSON and from bytes. The root zone's key 20326 got its published DS, and keys of 10 and 40 MB got the same DS as in Python.
- About 30 more declarations of own records, such as types that hold each other, rules beside a `Json` line that skips or renames fields, `format.Flat`, private fields, rules at the ends of Int, and rows read from CSV. Each either reported every broken rule once, at its place, or stopped the build. A rule that doesn't suit its field only stops the build once the program checks that record.
- Addresses and times-to-live that differ only in their high bits, long names that are nearly alike, one huge item, a huge zone with many keys, and depth through a Box, a Frozen or a tuple, at sizes of 100,000 and 400,000 (a twentieth of that for depth). Time grew about in step, and the slowest took 2.4 s for 2,000,000 problems. 400,000 small signed delegations took 1.4 s, and 64 tasks that checked one record all got the same report.
- README.md's two examples of `check` were released as a user's programs, also under `must not panic`. `stet prove deps` passed in a user's project.

### For the owner to decide
These add to the six above, and the documents rule out none of them. The zone is example.com, and the key and WRONG are again those of the SHA-1 ticket.

7. **One name server, listed twice, meets a rule that asks for two.** With README.md's `Rule.items(min: 2, max: 13)`, the hosts `ns.b.net` and `NS.B.net.` have no problem, and the child need only list it once. So that rule doesn't give a zone two servers, and no other rule can. Should a repeated name server be reported?
8. **A registry's limit on the time-to-live doesn't reach its glue.** In a record like README.md's `Request`, which allows 300 to 172800, one server's two glue records passed with times-to-live of 0 and 2147483647. A rule can't be put on an `AddressRecord`'s `ttl`, so it takes a glue type of one's own, which README.md doesn't point out.
9. **A misspelled field in JSON turns the DS check off.** A `Parent` read by `json.decode` with WRONG under `"DS"` or `"ds_records"` has no problem, since `ds` is empty unless given. `json.decode_strict` refuses both, but the demo uses `json.decode`. Should README.md and the demo use the strict one?
10. **A problem can be put at a good glue record.** The glue for ns.example.com is 192.0.2.2 and then 192.0.2.1, the child gives only the first, and `as_parent` sorts the glue by address. The report is `parent.glue[0]: the child doesn't give ns.example.com the address 192.0.2.1`, though that address is at `glue[1]`. README.md warns of this, but a program that drops the item at that place would drop the working address. Should the item have to hold the address too?
11. **A DS that's kept as four fields of one's own is never pointed to.** With two such rows for key 3613, one right and one wrong, the report is `parent.ds: the DS for key 3613 has the wrong digest`. Neither the place nor the words say which it is, though the fault holds the `Ds`.
12. **A stray space in the zone turns the glue check off,** as one in a name server does in 1. If both sides have the zone `"example.com "`, ns.example.com passes with no glue.

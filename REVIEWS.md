# Reviews

## 2027-01-07, after "Let a SHA-1 DS through"
**No bug found.**

### What I tried
All of it went through a program of my own that imports the package.

- 40,000 drawn delegations, read from JSON, against a separate model in Python with its own SHA-1, SHA-256 and key tags. They had mixed case, escapes, the root, labels and names at their limits, extreme times-to-live, repeats, shared tags, revoked keys, and DS records of types 0, 1, 2 and 4 with right and wrong lengths. Every report had the same problems, places, order and words.
- Own records with a skipped field before those with rules, with refined, distinct, generic, boxed and optional fields, with rules on a variant's cases, and with rules declared in another module. Each broken rule was reported once. Five declarations that could have lost a rule all stopped the build.
- Thirteen kinds of large input, at 50,000 and 200,000 entries, such as names that differ only in where their dots are, one host with every address, a name of nothing but dots, and SHA-1 DS records kept as texts. Time grew about in step, and the slowest took 1.3 s. A record 100,000 levels deep was checked, and a program with a record of 65 fields and a variant of 30 cases was released.

### For the owner to decide
README.md or NOTES.md allows each of these, but each could hurt a user. Unless it says otherwise, the zone is example.com, both sides list ns.b.net, and the child's key, GOOD, OLD and WRONG are those of the SHA-1 ticket.

1. **A name server that can't be reached passes, if both sides spell it alike.** With `"ns1.example.com "` (a space or a line feed at the end) as the only server and no glue, there's no problem, since that name is outside the zone. Without the space, glue is asked for. `ns1`, `@`, `.` and `192.0.2.1` pass too, and so does `ns1.bücher.example` with no glue in `xn--bcher-kva.example`. Should a name server have to be a host name?
2. **What a conversion leaves out passes without a word.** A record that has WRONG in its list `ds`, and names that list in `ds_field`, has no problem if `as_parent` forgets `ds: @ds`. A conversion also has no way to report a text that it can't read. One that used `filter_map` passed with the DS `3613 15 2 ABC` and the host `ns\999.example.com`. Should a named list that converts to fewer entries, or to none, be reported?
3. **A SHA-1 DS of 20 bytes is still turned away if its algorithm has no other kind.** OLD alone gives `the DS for key 3613 has digest type 1, but only type 2 can be checked`. So does OLD with its algorithm changed to 8, beside GOOD. The ticket says to pass over every such DS, but that would break rule 11. This is the open question in NOTES.md.
4. **A SHA-384 DS is turned away, even beside one that matches.** GOOD with a DS of type 4 and 48 bytes gives `has digest type 4, but only type 2 can be checked`. The ticket asks for that, but these will have to be let through by hand, as SHA-1 ones were.
5. **Some DS records that can never work pass.** Beside GOOD, a SHA-1 DS with the tag 1 and a digest of zeros passes, and so does GOOD with its tag mistyped as 3631, which is taken for a rollover. A DS made from the one-byte key `257 3 15 AA==` passes alone if the child has that key, though nothing can be signed with it.
6. **Any address will do for glue.** An only name server with the glue 0.0.0.0 or 127.0.0.1 passes if the child gives the same.

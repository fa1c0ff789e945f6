# delegation

A Stet package that checks a DNS delegation before a registry publishes it. SPEC.md describes it.

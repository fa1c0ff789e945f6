// Nothing panics or hangs on its input. `check_always_returns` says that of `check`, and has to be
// in delegation.stet.

part of proved

// No text makes the reading of a name, a DS or a key panic or hang, and no problem its printing.
pub fn reading_always_ends(text: Str) -> Name {
  claim never panics
  claim terminates

  Name(text)
}

pub fn reading_a_ds_or_a_key_always_ends(text: Str) -> (Ds?, DnsKey?) {
  claim never panics
  claim terminates

  (Ds.read(text), DnsKey.read(text))
}

pub fn printing_always_returns(problem: Problem) -> Text {
  claim never panics
  claim terminates

  "{problem}"
}

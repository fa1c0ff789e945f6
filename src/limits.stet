// DNS's own limits, and the ways that a name or a time-to-live can be beyond them.
import ./names { Name }
import ./rules { Rule }

// These two are from RFC 1035.
pub const label_rule = Rule.bytes(min: 1, max: 63)
pub const name_rule = Rule.bytes(max: 255)

// RFC 2181, section 8, allows this many seconds.
pub const ttl_rule = Rule.number(min: 0, max: 2_147_483_647)

pub type Breach =
  // The name takes `size` bytes in a DNS message, which is too many.
  | long_name(name: Name, size: Int)
  // The name has labels that are empty or too long, and the first of those has `size` bytes.
  | bad_label(name: Name, size: Int)
  // A time-to-live is below 0 or too large.
  | bad_ttl(Int)

pub fn is_within_limits(name: Name) -> Bool {
  claim result == is_sound_name(name)

  name_rule.allows(name.wire_size()) and name.labels.all(label => label_rule.allows(label.size))
}

pub spec fn is_sound_name(name: Name) -> Bool {
  name.labels.sum(label => label.size) + name.labels.size + 1 <= 255
    and every label in name.labels { 1 <= label.size <= 63 }
}

pub fn name_breaches(name: Name) -> List<Breach> {
  claim every breach: Breach { result.has(breach) == is_name_breach(name, breach) }

  var breaches = List<Breach>()
  size = name.wire_size()
  if not name_rule.allows(size) { breaches.push(:long_name(name, size)) }
  if name.labels.first_where(label => not label_rule.allows(label.size)) is some(label) {
    breaches.push(:bad_label(name, label.size))
  }

  breaches
}

pub spec fn is_name_breach(name: Name, breach: Breach) -> Bool {
  match breach {
    :long_name(it, size) => it == name
      and size == name.labels.sum(label => label.size) + name.labels.size + 1
      and size > 255
    :bad_label(it, size) => it == name
      and name.labels.find_where(label => label.size == 0 or label.size > 63) is some(first)
      and size == name.labels[first].size
    :bad_ttl(_) => false
  }
}

pub fn ttl_breaches(ttl: Int) -> List<Breach> {
  claim every breach: Breach { result.has(breach) == is_ttl_breach(ttl, breach) }

  if ttl_rule.allows(ttl) { [] } else { [:bad_ttl(ttl)] }
}

pub spec fn is_ttl_breach(ttl: Int, breach: Breach) -> Bool {
  breach == :bad_ttl(ttl) and (ttl < 0 or ttl >= 1 << 31)
}

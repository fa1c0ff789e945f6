// What a check reports.
import addr { Addr }
import ./dnssec { Ds, digest_size, sha256_size }
import ./fields { Subject }
import ./limits { Breach, label_rule, name_rule, ttl_rule }
import ./names { Name }
import ./places { Place }
import ./rules { Rule }
import ./signing { DsFlaw }

pub data Problem { place: Place, fault: Fault }

pub type Fault =
  // The field's number, size or count is `found`, which the rule doesn't allow.
  | broken_rule(rule: Rule, found: Int)
  // A conversion returned a name or a time-to-live that's beyond DNS's own limits.
  | beyond_limit(Breach)
  // The parent's zone has a byte that isn't visible ASCII, such as a space.
  | invisible_byte(zone: Name)
  // The parent lists this name server, which isn't a host name.
  | not_a_host_name(Name)
  // The parent has listed this name server already.
  | repeated_name_server(Name)
  // The parent's glue gives this name an address that no resolver can reach a server at.
  | unreachable_glue(Name, Addr)
  // The parent's conversion returned fewer DS records than the list that's named for them has.
  | dropped_ds(kept: Int, listed: Int)
  // The child's record is for another zone than the one that the parent delegates.
  | different_zone(parent: Name, child: Name)
  // The parent lists no name server.
  | no_name_servers
  // Only the parent lists this name server.
  | not_listed_by_child(Name)
  // Only the child lists this name server.
  | not_listed_by_parent(Name)
  // This name server is inside the zone, and the parent has no address for it.
  | missing_glue(Name)
  // The parent has glue for this name, which is outside the zone.
  | extra_glue(Name)
  // The parent has glue for this name, which is inside the zone but isn't one of its name servers.
  | unused_glue(Name)
  // The parent's glue gives a name server this address, and the child doesn't.
  | glue_not_in_child(Name, Addr)
  // The child gives a name server this address, and the parent's glue for it has only others.
  | address_not_in_glue(Name, Addr)
  // The parent has this DS, which matches no usable key of the child.
  | bad_ds(Ds, DsFlaw)

// What a problem with one entry speaks of.
internal fn Fault.subject(self) -> Subject? {
  match self {
    :not_a_host_name(name) | :repeated_name_server(name) | :unreachable_glue(name, _) => :name(name)
    :not_listed_by_child(name) | :not_listed_by_parent(name) => :name(name)
    :missing_glue(name) | :extra_glue(name) | :unused_glue(name) => :name(name)
    :glue_not_in_child(name, _) | :address_not_in_glue(name, _) => :name(name)
    :bad_ds(ds, _) => :ds(ds)
    :invisible_byte(_) | :dropped_ds(_, _) => none
    :broken_rule(_, _) | :beyond_limit(_) | :different_zone(_, _) | :no_name_servers => none
  }
}

pub Problem is Shown {
  fn text(self) -> Text { "{@place}: {@fault}" }
}

const name_sizes = name_rule.allowed()
const label_sizes = label_rule.allowed()
const ttl_range = ttl_rule.allowed()

pub Fault is Shown {
  fn text(self) -> Text {
    match self {
      :broken_rule(rule, found) => rule.complaint(found)
      :beyond_limit(:long_name(name, size)) =>
        "{mention(name)} has {size} bytes, but a name must have {name_sizes}"
      :beyond_limit(:bad_label(name, size)) =>
        "{mention(name)} has a label of {size} bytes, but a label must have {label_sizes}"
      :beyond_limit(:bad_ttl(ttl)) => "has a time-to-live of {ttl}, but that must be {ttl_range}"
      :invisible_byte(zone) => "{mention(zone)} has a byte that isn't visible ASCII"
      :not_a_host_name(name) => "{mention(name)} isn't a host name"
      :repeated_name_server(name) => "{mention(name)} is listed more than once"
      :unreachable_glue(name, address) =>
        "the glue for {mention(name)} has the address {address}, which can't be reached"
      :dropped_ds(kept, listed) => "the conversion kept {kept} of {listed} DS records"
      :different_zone(parent, child) =>
        "is {mention(child)}, but the parent delegates {mention(parent)}"
      :no_name_servers => "has no name server"
      :not_listed_by_child(name) => "the child doesn't list {mention(name)} as a name server"
      :not_listed_by_parent(name) => "the parent doesn't list {mention(name)} as a name server"
      :missing_glue(name) => "{mention(name)} is inside the zone, but has no glue"
      :extra_glue(name) => "the glue for {mention(name)} is extra, since that's outside the zone"
      :unused_glue(name) =>
        "the glue for {mention(name)} is unused, since the parent doesn't list that server"
      :glue_not_in_child(name, address) =>
        "the child doesn't give {mention(name)} the address {address}"
      :address_not_in_glue(name, address) =>
        "the glue for {mention(name)} lacks the address {address}"
      :bad_ds(ds, flaw) => ds_complaint(ds, flaw)
    }
  }
}

fn ds_complaint(ds: Ds, flaw: DsFlaw) -> Text {
  tag = ds.key_tag
  match flaw {
    :unknown_digest_type =>
      "the DS for key {tag} has digest type {ds.digest_type}, but only type 2 can be checked"
    :wrong_digest_size => {
      // Only a fault that's built by hand can have this flaw for a type that has no size.
      size = digest_size(ds.digest_type) else sha256_size
      "the DS for key {tag} has a digest length of {ds.digest.size}, but that must be {size} bytes"
    }
    :unusable_key => "the child's key {tag} is revoked or isn't a zone key"
    :wrong_digest => "the DS for key {tag} has the wrong digest"
    :missing_key => "the child has no key {tag} with algorithm {ds.algorithm}"
  }
}

// The blank name prints as nothing, which would leave a gap in a sentence.
fn mention(name: Name) -> Text {
  text = "{name}"
  if text.is_empty() { `""` } else { text }
}

pub spec fn reports(problems: [Problem], fault: Fault) -> Bool {
  any problem in problems { problem.fault == fault }
}

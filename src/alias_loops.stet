// Finds the aliases that a lookup can't follow to an answer.
import ./alias_ends { Known }
import ./chains { is_answered }
import ./faults { Fault }
import ./names { Name }
import ./question { Question }
import ./records { Record }
import ./zone { Zone }
import ./zones { Zones }

pub fn find(loaded: Zones) -> List<Fault> {
  claim terminates

  // An alias is listed exactly when a lookup of it gets no answer, which `look_up` claims in the
  // same words.
  claim every name: Name {
    (any fault in result { fault.subject == name })
      == (is_alias(loaded, name) and not is_answered(loaded, name, records.a, 0))
  }

  var found = List<Fault>(), known = Known {}
  for start in starting_names(loaded) {
    if alias_ends.end_of(loaded, start, edit known) is not none { continue }

    found.push(Fault {
      subject: start,
      kind: records.a,
      // This has to be true of a chain that's given up on too, which may have an end.
      label: "no answer",
      sentence: "A lookup can't follow the aliases from {start} to an answer.",
      evidence: Question { name: start, kind: records.a },
    })
  }

  found
}

// Returns each CNAME's owner, and for each DNAME a * that stands for the names beneath its owner.
fn starting_names(loaded: Zones) -> Set<Name> {
  claim every name: Name { result.has(name) == is_alias(loaded, name) }

  var starts = Set<Name>()
  for _, zone in loaded.by_apex { add_starting_names(edit starts, zone) }
  starts
}

fn add_starting_names(edit starts: Set<Name>, zone: Zone) {
  claim every name: Name {
    starts.has(name) == ((old starts).has(name) or is_alias_in(zone, name))
  }

  for owner, held in zone.nodes {
    invariant every name: Name {
      starts.has(name)
        == ((old starts).has(name) or any done, done_held in zone.nodes {
          not _rest.has(done) and makes_alias(done, done_held, name)
        })
    }

    if held.any(record => record.data is :alias(_)) { starts.add(owner) }
    if held.any(record => record.data is :redirect(_)) and owner.wildcard().fits() {
      starts.add(owner.wildcard())
    }
  }
}

spec fn is_alias(loaded: Zones, name: Name) -> Bool {
  any _, zone in loaded.by_apex { is_alias_in(zone, name) }
}

spec fn is_alias_in(zone: Zone, name: Name) -> Bool {
  any owner, held in zone.nodes { makes_alias(owner, held, name) }
}

spec fn makes_alias(owner: Name, held: [Record], name: Name) -> Bool {
  (name == owner and any record in held { record.data is :alias(_) })
    or (name.labels == owner.labels + ["*"]
      and names.bytes_sent(name.labels) <= 255
      and any record in held { record.data is :redirect(_) })
}

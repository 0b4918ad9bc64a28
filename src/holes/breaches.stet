// Keeps a hole open if its patch would make a cavity cross the solid around it.
import ../shells/probe { Probe }
import ./contacts { Contacts }
import ./trials { Trials }

// Returns those of the risky holes that have to stay open.
pub fn find(risky: [Size], trials: Trials, contacts: Contacts, edit probe: Probe) -> Set<Size> {
  apart = to_keep_apart(trials)
  var trial_probe = trials.probe()
  Set.of(risky.filter(hole => {
    own = contacts.owner_of(hole)
    if trials.before[own].role is not :sheet {
      return apart[own].any(other => contacts.meets(edit probe, hole, other))
    }

    // A shallow cavity has no inside until it's patched. It's known by lying in the solid that its
    // patch meets, and facing the other way.
    contacts.meets_any(edit probe, hole, other => {
      trials.before[other].role is :solid
        and trials.would_be_hollow_in(edit trial_probe, own, other)
    })
  }))
}

// For each solid or cavity, those that it would do harm to cross. A cavity that spans several
// solids crosses their walls already, and is only harmed if it's no longer buried.
fn to_keep_apart(trials: Trials) -> List<List<Size>> {
  var apart = List.filled(trials.before.size, List<Size>())
  for cavity, standing in trials.before {
    if standing.role is not :cavity { continue }
    lost_covers = if trials.after[cavity].role is :cavity { [] } else { standing.place.covers }
    for other in standing.place.containers + lost_covers {
      if trials.before[other].role is not :solid { continue }
      apart[cavity].push(other)
      apart[other].push(cavity)
    }
  }

  apart
}

// Decides which roles are settled before the risky patches are made. Such a patch hides what the
// surfaces that it meets were, but a hole can mislead too. So an enclosed surface keeps the role
// that it had before, unless a hole gave it that role.
import ../roles/outside { Settled }
import ./trials { Trials }

pub fn find(trials: Trials) -> Settled {
  around_turned =
    Set.of(trials.after.filter(it => it.is_turned).flat_map(it => it.place.containers))
  var settled = Settled()
  for surface, seemed in trials.before {
    if not seemed.place.is_enclosed() { continue }
    is_misled = only_seemed_inside_out(trials, surface, around_turned)
      or only_seemed_an_island(trials, surface)
    if not is_misled { settled[surface] = seemed.role }
  }

  settled
}

// A peg seems to be an inside-out cavity while the wall that it crosses is missing. A role that's
// against the file stands only if, even with all holes filled, the surface or one that's around it
// or directly within it is inside out. `around_turned` are those that have such a one within.
fn only_seemed_inside_out(trials: Trials, surface: Size, around_turned: Set<Size>) -> Bool {
  seemed = trials.before[surface]
  seemed.is_turned
    and not trials.after[surface].is_turned
    and not around_turned.has(surface)
    and not (seemed.place.containers + seemed.place.covers).any(it => trials.after[it].is_turned)
}

// A pillar's cavity seems to be a solid island for as long as the pillar has no inside.
fn only_seemed_an_island(trials: Trials, surface: Size) -> Bool {
  trials.before[surface].role is :solid
    and trials.after[surface].place.containers.any(it => trials.before[it].role is :sheet)
}

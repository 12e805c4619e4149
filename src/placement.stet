// Chooses the lounge that somebody joins.
import ./seating { Lounge, Seating }

// A newcomer joins the emptiest lounge, or opens one if they're all full.
pub fn admit(edit seating: Seating, name: Str) {
  home = seating.sizes().entry_list().min_by(entry => (entry.value, entry.key))?.key
  annex = seating.arrive(name)
  if home is some(lounge) { settle(edit seating, annex, lounge) }
}

// Brings those who are waiting in `annex` into `home`, if they fit.
fn settle(edit seating: Seating, annex: Lounge, home: Lounge) {
  if seating.size_of(annex) + seating.size_of(home) <= seating.limit { seating.merge(annex, home) }
}

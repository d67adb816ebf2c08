// If each of a track's members is a little further along, a guess about each moves all the earlier
// ones. So a batch of guesses is first tried together, which moves them once. That changes no
// answer, so long as no other guess comes between those in the batch.
import ../scaffold { Scaffold }
import ../solver { Measure }

const batch_size = 256

// The batch that starts at an item, or nothing if none does.
pub fn batch_at<T>(items: [T], at: Int) -> [T] {
  items[at..].first_items(if at % batch_size == 0 { batch_size } else { 0 })
}

// Gives all the measures a length of 0, or changes nothing.
pub fn try_together(edit scaffold: Scaffold, take measures: List<Measure>) {
  claim scaffold.narrows(old scaffold)

  // In this order, the solver makes the largest move first.
  measures.sort_by_int(measure => scaffold.solver.length_now(measure))
  _ = scaffold.solver.fix_all(measures, 0)
}

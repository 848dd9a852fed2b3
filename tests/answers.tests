// Helpers for checking what the package answers.

import neighbors { Change, Point, Setting, Skeleton, gabriel }
import ./model

// A point has the same index before and after, and is none where it isn't there.
pub fn expect_report(changes: [Change], before: [Point?], after: [Point?]) {
  expect changes.map(change => (change.a, change.b, change.before, change.after))
    == model.changes(before, after)
}

// A report as text, such as "0-1: 2 to 61/50; 0-2: none to 2".
pub fn written(changes: [Change]) -> Text {
  changes
    .map(change => "{change.a}-{change.b}: {name(change.before)} to {name(change.after)}")
    .join("; ")
}

// Every link and its last setting as text, such as "0-1 to 61/50; 0-2 to 2".
pub fn written_links(skeleton: Skeleton) -> Text {
  skeleton.links(gabriel).map(link => "{link.a}-{link.b} to {link.last_setting}").join("; ")
}

fn name(last: Setting?) -> Text {
  if last is some(setting) { "{setting}" } else { "none" }
}

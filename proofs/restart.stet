// What `save` and `load` do together.

part of rationer

// A restart loses no dark time and no learned demand, even if lines have been added or moved.
fn restart(before: Rationer, edit after: Rationer) fails BadHistory {
  claim succeeds
  claim every at, line in after.site.lines {
    every was_at, was in before.site.lines {
      (now, then) = (after.ledgers()[at], before.ledgers()[was_at])
      if line.id == was.id {
        now.dark_days == then.dark_days and (line.kind == :flexible or now.pattern == then.pattern)
      }
    }
  }

  after.load(before.save())
}

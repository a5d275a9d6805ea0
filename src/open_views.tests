with OpenViews = ViewCounts()

type Step = commit | open | resume(u8) | close(u8)

test "the counts agree with a list of the open views" (steps: List<Step>) {
  var latest = 0, holds = List<Hold>()
  for step in steps {
    match step {
      :commit => latest += 1
      :open => holds.push(Hold(latest))
      :resume(pick) => holds.push(Hold(Int(pick) % (latest + 1)))
      :close(pick) => if not holds.is_empty() { _ = holds.remove(Int(pick) % holds.size) }
    }

    expect OpenViews.has_one_before(latest) == holds.any(hold => hold.version < latest)
  }
}

// Counts the views that connections have open, so that a commit can tell whether any is old.
//
// It takes no memory for each one, so OPEN, RESUME and CLOSE work however little is left.

// `current` views are of the newest version that any has had, and `older` ones aren't.
pub type ViewCounts { newest: Int = 0, current: Int = 0, older: Int = 0 }

pub shared port OpenViews = ViewCounts { add, remove, has_one_before }

// Its view is counted until it's dropped, however its connection ends.
pub unique type Hold { pub readonly version: Int } cleanup OpenViews.remove(version)

pub fn Hold.new(version: Int) -> Hold {
  OpenViews.add(version)
  Hold { version }
}

pub fn ViewCounts.new() -> ViewCounts { ViewCounts {} }

fn ViewCounts.add(edit self, version: Int) {
  if version > @newest {
    self = ViewCounts { newest: version, older: @older + @current }
  }

  if version == @newest { @current += 1 } else { @older += 1 }
}

fn ViewCounts.remove(edit self, version: Int) {
  if version == @newest { @current -= 1 } else { @older -= 1 }
}

fn ViewCounts.has_one_before(self, latest: Int) -> Bool {
  @older > 0 or (@current > 0 and @newest < latest)
}

// Each window has a revision, which is how a kept answer is known to be out of date. Whatever could
// change a window's answer gives it a revision that's higher than any before, in the same change.
part of state

pub spec fn State.revision(self, window: Window) -> Int {
  max(@setup_revision, @window_revisions.row(window.start) else 0)
}

pub fn State.revision_of(self, window: Window) -> Int {
  claim result == @revision(window)

  max(@setup_revision, @window_revisions.get(window.start) else 0)
}

// The windows whose readings have changed since a revision, each with its own, lowest first.
pub fn State.windows_revised_after(self, after: Int, limit: Int) -> List<(Window, Int)> {
  require after >= @setup_revision  // An earlier window may have had another length.

  length = Duration.from_seconds(@tuning.grid().window_seconds())
  rows = @window_revisions.all_by(it => it.revision).after(after).limit(limit).to_list()
  rows.map(((start, revision)) => (Window { start, end: start + length }, revision))
}

fn State.revise_every_window(edit self) {
  @last_revision += 1
  @setup_revision = @last_revision
}

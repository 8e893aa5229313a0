// Keeps the day's file up to date with the draft.
import extra/term_ui as ui
import ./draft { Draft }
import ./folder { save_plan }

const save_delay = 50ms
const retry_interval = 2s

pub type SaveState {
  pub readonly may_have_file: Bool,      // even a save that fails may leave one
  pub readonly saved_revision: Int = 0,  // the draft's, as it was opened or last saved
  pub readonly problem: Text? = none,
}

pub fn SaveState.new(has_file: Bool) -> SaveState { SaveState { may_have_file: has_file } }

// This doesn't compare plans. After a save has failed or panicked, the file may hold either
// version, so a change needs saving even once it's undone.
fn SaveState.is_behind(self, draft: Draft) -> Bool { draft.revision != @saved_revision }

pub fn SaveState.save(edit self, folder: Path, draft: Draft) {
  @may_have_file = true
  save_plan(folder, draft.plan)
  @saved_revision = draft.revision
  @problem = none
}

pub fn SaveState.save_changes(edit self, folder: Path, draft: Draft) {
  claim if succeeds and draft.revision != old @saved_revision { save_plan returned _ }
  claim before save_plan(_, plan) { plan == draft.plan }
  claim (@saved_revision == draft.revision) == succeeds

  if @is_behind(draft) { @save(folder, draft) }
}

pub fn SaveState.try_to_save(edit self, folder: Path, draft: Draft) {
  @save_changes(folder, draft) catch e { @problem = "{e}" }
}

// The save is an event of its own, so that a panic in it can't roll back the key that came before.
// Planning goes on after a failure, and the save is tried again.
pub fn SaveState.autosave(edit self, folder: Path, draft: Draft) {
  period = if @problem is none { save_delay } else { retry_interval }
  if @is_behind(draft) and ui.every("save", period) { @try_to_save(folder, draft) }
}

// The player's progress, which is kept in the browser and shared by all its tabs.
import json
import storage
import ../rules/progress { Progress }
import ./other_tabs

// Work is saved in :unsent, which outlasts a killed browser. Until there's some there, play goes on
// from what earlier versions of the page saved in :local.
var older_save = json.try_decode<Progress>(Storage.get(:local, "progress") else "") else Progress()

live slot = storage.slot("progress", @older_save, area: :unsent, on.outside_change: report_change())

pub live current = @slot.value

// The place in the row that any tab had chosen last when this one opened.
pub var first_open = @current.last_open

// The slot doesn't say what another tab's change has replaced, so this remembers it.
var last_seen = @current

// Takes in any change of another tab's that this one hasn't yet heard of.
pub fn catch_up() { @slot.read_again() }

// This catches up first, so that the change is made to the newest save.
pub fn change(make_change: pure fn(edit Progress)) {
  @slot.change(it => make_change(edit it))
  @last_seen = @current
}

fn report_change() {
  before = @last_seen
  @last_seen = @current
  other_tabs.follow(before)
}

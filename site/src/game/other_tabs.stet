// Keeps this tab's play in step with what its other tabs save.
import ../calls
import ../rules/progress { Progress }
import ./editor
import ./hinting
import ./honking
import ./stage

// Drops whatever another tab's change to the save has made stale. This runs when the browser tells
// of the change, or when this tab next catches up or saves, if that comes first.
pub fn follow(before: Progress) {
  is_other_stray = stage.is_stray and before.stray_number != stage.stray_number
  if is_other_stray { calls.drop_answer() }

  // A stray that's opened again hasn't heard the honk from its last visit. If this tab slept
  // through the trip, only the lost win shows that there was one.
  has_lost_win = before.is_won(stage.level.name) and not stage.is_won(stage.level)
  if is_other_stray or (has_lost_win and honking.is_accepted) { honking.forget() }

  // Finishing a gesture or undoing a step would wipe out what the other tab did to this crest.
  if is_other_stray or before.layout(stage.level) != editor.kept {
    editor.drop_gesture_and_history()
    hinting.put_away()
  }
}

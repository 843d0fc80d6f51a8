// One outing, as the birdwatcher wrote it down.
import json { Json }
import time { Date }

pub const minutes_in_a_day = 1440

pub type Minutes = Int where 1 <= it <= minutes_in_a_day, "must be from 1 to 1440"

// A list is complete if it has every bird that she could identify. `accepted` has the birds that
// she is sure of, and `unsure` those that she may have glimpsed or half heard.
pub data Walk {
  date: Date,
  minutes: Minutes,
  is_complete: Bool,
  accepted: List<Text> = [],
  unsure: List<Text> = [],
  note: Text = "",
}

pub Walk is Json

pub fn Walk.lists(self, bird: Text) -> Bool { @accepted.has(bird) or @unsure.has(bird) }

// What one walk says about one bird. Only `missed` is a hint that the bird wasn't there.
pub type Outcome = found | unsure | missed | unlisted

pub fn Walk.outcome(self, bird: Text) -> Outcome {
  claim (result == :found) == @accepted.has(bird)
  claim (result == :missed) == (@is_complete and not @accepted.has(bird) and not @unsure.has(bird))

  if @accepted.has(bird) { return :found }
  if @unsure.has(bird) { return :unsure }
  if @is_complete { :missed } else { :unlisted }
}

// The line under the bench's buttons, which says what has just happened. Each move has its own
// sentences, and only those that several share are here.
import ./garden { NotAsSeen }
import ./specimen { Specimen }

pub const no_room = "The shelf is full. Give a plant away to make room."

pub var text = ""

pub fn tell(sentence: Str) { @text = sentence }

// Why nothing happened, in a tab that hadn't heard what another did to the bench.
pub fn missed_move(reason: NotAsSeen, seen: Specimen, now: Specimen, verb: Str) -> Text {
  match reason {
    :has_left => "Another tab has put {now.name()} on the bench, so nothing {verb}."
    :has_changed => "{seen.name()} has changed in another tab, so nothing {verb}."
  }
}

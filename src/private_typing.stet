// Keeps words that were typed into a private entry from being published unawares.
//
// Saving an edit to a shared entry publishes it. The entry may have been private when the words
// were typed, and shared since, on this device or another. The server can't tell that by itself,
// so `EditScreen` tells it three things with each Save:
// - `is_shared` is what the screen says of the entry. It's false if the screen hasn't heard yet.
// - `private_stamp` is a new number each time that the draft is typed in while the entry is
//   private. It's part of the draft, so it comes back with the words, as after a reload.
// - `warned_of` is the stamp that the draft had when this screen's Save was last refused. It isn't
//   part of the draft, so it's forgotten when the screen closes.
//
// So the first Save of private typing is refused, and the page then sets `warned_of`, which lets
// the second through. If the draft comes back, or is typed in privately again, it's refused again.
import calls { Seen }

// Call this before saving an edit to an entry that's shared.
pub fn check_meant_for_others(is_shared: Seen<Bool>, private_stamp: Int?, warned_of: Int?) {
  if not is_shared.value { refuse_as_changed() }
  if private_stamp is not none and private_stamp != warned_of { refuse_as_changed() }
}

// The writer saw a private entry, and it's now shared. Saying so with a Seen gives Stet's usual
// refusal for a screen that's out of date. The page knows that by its code, "changed_elsewhere".
fn refuse_as_changed() { Seen.of(false).check_unchanged(true) }

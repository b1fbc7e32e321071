// Shows what people type in the direction of its first letter, apart from the words around it.
import notices { Notices }
import ../../share/profile { Profile }

// For a name, a place, a title or a task.
pub view Typed(text: Str) { <bdi>{with_marks_paired(text)}</bdi> }

// The same, where only text will do.
pub fn isolated(text: Str) -> Text { "\u{2068}{with_marks_paired(text)}\u{2069}" }

// These two have a box to themselves, which takes their direction as well. So a heading starts at
// its own side, and a name that's too long is cut at its own end.
pub view TypedHeading(text: Str, ...h3) {<h3 dir="auto" ...>{text}</h3>}
pub view TypedLabel(text: Str, ...span) {<span dir="auto" ...>{text}</span>}

// For longer text, in which each paragraph has its own direction.
pub view Paragraphs(text: Str, ...p) {<p class="paragraphs" ...>{text.trim()}</p>}

pub view Route(profile: Profile) {
  <Typed text={profile.origin}/>" → "<Typed text={profile.city}/>
}

// A browser sets text apart with invisible marks, which the text can hold too. One that isn't
// paired, or the end of a paragraph, would let its direction run on into the words that follow.
fn with_marks_paired(text: Str) -> Text {
  var paired = "", open = 0
  for char in text.chars {
    match char {
      '\u{2066}'..='\u{2068}' => open += 1
      '\u{2069}' if open == 0 => continue
      '\u{2069}' => open -= 1
      else => {}
    }

    paired.push_char(if char is '\u{1c}'..='\u{1e}' | '\u{85}' | '\u{2029}' { ' ' } else { char })
  }

  paired + "\u{2069}".repeat(open)
}

test with_marks_paired {
  "دبي"                        => "دبي"
  "a\u{2067}b\u{2069}c"        => "a\u{2067}b\u{2069}c"
  "a\u{2069}\u{2066}\u{2068}b" => "a\u{2066}\u{2068}b\u{2069}\u{2069}"
  "a\u{2029}b"                 => "a b"
}

// Some of Stet's own messages quote typed text in the middle of a sentence. This draws those whose
// quote has right-to-left letters, and leaves all the rest to Stet.
// - A form needs this if it edits saved text, since Save quotes what another device has changed
//   that to. A form that only adds something has nothing to clash with.
// - The layout has it once with `status`, for typing whose form has gone.
pub view RightToLeftNotices(status: Bool = false) {
  <Notices status={status} class="alert warning note" class.floating={status}>
    view show(notice) {
      if split_at_quote(notice.text) is some((before, quote, after))
          and quote.chars.any(is_right_to_left) {
        <p>{before}</p>
        <Paragraphs text={quote}/>
        if not after.is_blank() { <p>{after}</p> }
        <notices.Buttons notice={notice}/>
      }
    }
  </Notices>
}

// The quote can have quotation marks of its own.
fn split_at_quote(message: Str) -> (Text, Text, Text)? {
  (before, rest) = message.cut_text("“")
  pieces = (try rest).split_text("”").list()
  (before, pieces[..pieces.size - 1].join("”"), pieces[pieces.size - 1])
}

expect split_at_quote("It's now “a “b” c” too.") == some(("It's now ", "a “b” c", " too."))

// These are the blocks that Unicode keeps for such scripts.
fn is_right_to_left(char: Char) -> Bool {
  char is '\u{590}'..='\u{8ff}' | '\u{fb1d}'..='\u{fdff}' | '\u{fe70}'..='\u{fefe}'
    | '\u{10800}'..='\u{10fff}' | '\u{1e800}'..='\u{1efff}'
}

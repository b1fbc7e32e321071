// What a mover writes in an entry.
import ./deadlines { Deadline }
import ./journey { Day }

pub table Topic | title: Str {
  everyday      | "Everyday life"
  permits       | "Permits and papers"
  housing       | "Housing"
  money         | "Money and tax"
  health        | "Health"
  family        | "Family and school"
  work          | "Work"
  feelings      | "How it felt"
}

pub type Title = Text
  where not it.is_blank() and it.char_count() <= 120, "Give it a title of up to 120 characters."

pub type Body = Text
  where not it.is_blank() and it.char_count() <= 5_000, "Write up to 5,000 characters."

// A few words about an entry, from someone other than its writer.
pub type Note = Text
  where not it.is_blank() and it.char_count() <= 500, "Say what's changed, in up to 500 characters."

pub data Writing { date: Day, topic: Topic, title: Title, body: Body, deadline: Deadline? = none }

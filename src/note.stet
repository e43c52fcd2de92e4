// What a rep jots down about a jeweler, for nobody's eyes but their own.
import time { Date }

pub type NoteText = Text
  where not it.is_blank() and it.char_count() <= 1_000, "Write a note of up to 1,000 characters."

pub data Note { jeweler_id: Text, text: NoteText, written_on: Date, follow_up: Date? }

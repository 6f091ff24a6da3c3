// How large a tune may be.
import ./song { Song }

pub const max_bars = 500
pub const max_characters = 20_000

pub const too_long_message = "That tune is too long. "
  + "A tune may have {max_bars} bars and {max_characters.with_commas()} characters."

pub fn has_too_much_text(song: Song) -> Bool { song.text.char_count() > max_characters }

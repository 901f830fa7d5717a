// Goes through the words of some text, one at a time.

pub const blank = ascii_set_where(byte => byte.is_space())
const number_bytes = ascii_set("0123456789+-.eE")
const longest_keyword = "binary_little_endian".size

pub type Words { text: [u8], pub readonly at: Size = 0 }

pub fn Words.new(text: [u8]) -> Words { Words { text } }

// Returns an empty word at the end of the text.
pub inline fn Words.next(edit self) -> [u8] {
  from self

  start = @text.skip(@at, blank)
  @at = start + @text[start..].find_in_or_end(blank)
  @text[start..@at]
}

pub fn Words.skip_line(edit self) { @at += @text[@at..].find_or_end('\n') }

// Takes the beginning of a text, and drops its last word if the rest of that could change how it's
// read. It can't once the word is too long for a keyword, and has a byte that no number has.
pub fn settled(text: [u8]) -> [u8] {
  start = (text.find_last_where(byte => byte.is_space()) else -1) + 1
  is_settled = text.size - start > longest_keyword and text.skip(start, number_bytes) < text.size
  if is_settled { text } else { text[..start] }
}

// Goes through the words of some text, one at a time.

const blank = ascii_set_where(byte => byte.is_space())

pub type Words { text: [u8], pub readonly at: Size = 0 }

pub fn Words.new(text: [u8]) -> Words { Words { text } }

// Returns an empty word at the end of the text.
pub inline fn Words.next(edit self) -> [u8] {
  from self

  start = @text.skip(@at, blank)
  @at = start + @text[start..].find_in_or_end(blank)
  @text[start..@at]
}

pub fn Words.skip_line(edit self) { @at += @text[@at..].find_or_end('\n') }

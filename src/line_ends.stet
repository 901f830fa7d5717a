// In OBJ and text STL, a line ends at a line feed, a carriage return, or the two as CR LF. The
// readers make each lone carriage return a line feed, which moves no byte, and then look for those.
import cpu/simd512

// `next` is the byte that follows the text in its file.
spec fn is_lone_return(text: [u8], at: Int, next: u8?) -> Bool {
  text.get(at) == '\r' and (text.get(at + 1) else next) != '\n'
}

pub fn replace_lone_returns(edit text: [u8], next: u8?) {
  claim every at, byte in text {
    byte == if is_lone_return(old text, at, next) { '\n' } else { (old text)[at] }
  }

  if not has_lone_return(text, next) { return }
  for at in 0..text.size {
    if text[at] == '\r' and (text.get(at + 1) else next) != '\n' { text[at] = '\n' }
  }
}

// Most files have none, and this is all that they pay.
pub simd fn has_lone_return(text: [u8], next: u8?) -> Bool {
  claim result == any at in 0..text.size { is_lone_return(text, at, next) }

  simd512.enable()

  if text.is_empty() { return false }
  var found: u8 = 0
  for at in 0..text.size - 1 { found |= u8(text[at] == '\r') & u8(text[at + 1] != '\n') }
  found != 0 or (text[text.size - 1] == '\r' and next != '\n')
}

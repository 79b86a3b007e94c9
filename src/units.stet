// The kinds of number and name that the definitions and the probes share.

// The size of a packet in bytes, or the largest that something carries, which is its MTU.
pub type PacketSize = Int where it >= 1

// The bytes that a tunnel's headers add to each packet.
pub type Overhead = Int where it >= 0

// A host, a site or a retest's reason.
pub type Label = Text
  where not it.is_blank() and it.char_count() <= 255, "must have 1 to 255 characters"

// What a tunnel type or a stack is called. It fits in a URL as it is, and never has a colon.
pub type Name = Text
  where is_name(it), "must be 1 to 64 letters, digits or . _ -, and start with a letter or digit"

fn is_name(text: Str) -> Bool {
  first = text.get(0) else return false
  text.size <= 64
    and (first.is_letter() or first.is_digit())
    and text.bytes.all(byte => byte.is_letter() or byte.is_digit() or byte is '.' | '_' | '-')
}

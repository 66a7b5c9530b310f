// Gathers output in one small buffer, which is sent on each time that it fills. Touching a new page
// of memory costs more than a write does.

const page_size = 8 << 10

// This much can be added after each call of `make_room`.
const margin = 512

pub type Page { bytes: [u8; page_size + margin], size: Int } where 0 <= size <= page_size + margin

// What has been added, and not yet sent.
pub spec fn Page.unsent(self) -> [u8] { @bytes[..@size] }

// Up to eight characters, with the first in the lowest byte.
pub type Chars = u64

pub fn chars(text: Str) -> Chars {
  require text.size <= 8

  text.bytes.load_le64_padded()
}

pub inline fn Page.new() -> Page { Page { bytes: [0; page_size + margin], size: 0 } }

pub fn Page.add(edit self, text: Str) {
  claim @unsent() == (old self).unsent() + text.bytes

  @bytes[@size..@size + text.size].copy_from(text.bytes)
  @size += text.size
}

// Adds the first `count` of these characters.
pub inline fn Page.add_chars(edit self, word: Chars, count: Size) {
  require count <= 8
  claim @unsent() == (old self).unsent() + word.le_bytes()[..count]

  @bytes.store_le64(@size, word)
  @size += count
}

// Adds a line of `count` characters, which `fill` writes. It may write past them too.
pub inline fn Page.add_line(edit self, count: Size, fill: fn(edit [u8])) {
  require count <= max_line

  fill(edit @bytes[@size..@size + max_line])
  @size += count
}

pub const max_line = 96

pub fn Page.add_number(edit self, number: Size) {
  digits = if number == 0 { 1 } else { number.ilog10() + 1 }
  var rest = number
  for at in reverse @size..@size + digits {
    @bytes[at] = '0' + u8(rest % 10)
    rest /= 10
  }

  @size += digits
}

pub inline fn Page.make_room<E>(edit self, send: fn([u8]) fails E) {
  // No byte is lost, changed or sent twice.
  claim send_piece.calls.size <= 1
  claim if succeeds {
    (not send_piece called and @unsent() == (old self).unsent())
      or any send_piece(piece, _) returned _ { piece + @unsent() == (old self).unsent() }
  }

  if @size < page_size { return }

  send_piece(@bytes[..page_size], send)
  @bytes.copy_items(page_size, 0, margin)
  @size -= page_size
}

pub fn Page.finish<E>(self, send: fn([u8]) fails E) {
  claim send_piece.calls.size <= 1
  claim if succeeds {
    any send_piece(piece, _) returned _ { piece == @unsent() }
  }

  send_piece(@bytes[..@size], send)
}

// A claim can't name the calls of `send` itself, so they all go through here.
inline fn send_piece<E>(piece: [u8], send: fn([u8]) fails E) { send(piece) }

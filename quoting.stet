// Undoes CSV's quoting, which puts an entry in quotation marks and doubles those of its own.

import ./symbols

must not panic

// Goes through the plain entry's characters. The entry isn't copied, since it may be huge, so each
// of its quotation marks is still typed `copies` times in `text`.
pub type Unquoted { text: Str, copies: Size, position: Int = 0 } where copies >= 1

pub spec fn Unquoted.bytes_left(self) -> Int { max(@text.size - @position, 0) }

pub Unquoted is Iterator {
  fn next(edit self) -> Char? {
    claim if result is not none { @bytes_left() < (old self).bytes_left() }

    (symbol, size) = try @text.decode_char(@position)
    @position += if symbol == '"' { @copies } else { size }
    symbol
  }
}

// Takes off every layer of quotes, since a list that went through CSV again has its entries quoted
// again. Text that isn't in CSV's quotes is left as it is.
pub fn unquoted(text: Str) -> Unquoted {
  var entry = Unquoted { text, copies: 1 }
  loop {
    decreases entry.text.size

    entry = inside_quotes(entry) else return entry
  }
}

// Returns none unless the whole text is in quotes, and each quotation mark inside is doubled.
fn inside_quotes(outer: Unquoted) -> Unquoted? {
  claim if result is some(inner) { inner.text.size < outer.text.size }

  open = try outer.text.find('"')
  close = try outer.text.find_last('"')
  if not is_padding(outer.text[..open]) or not is_padding(outer.text[close + 1..]) { return none }
  text = try outer.text.slice(open + outer.copies, close + 1 - outer.copies)
  copies = 2 * outer.copies

  // Every run of quotation marks has to be a multiple of that.
  var quotes = 0
  for byte in text.bytes {
    if byte == '"' { quotes += 1 } else if quotes % copies != 0 { return none }
  }

  if quotes % copies == 0 { Unquoted { text, copies } } else { none }
}

fn is_padding(text: Str) -> Bool {
  text.chars.all(symbol => symbols.kind_of(symbol) is some(:separator(:space) | :ignored))
}

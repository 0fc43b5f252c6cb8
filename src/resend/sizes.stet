// Sizes as a person writes them, on the command line or in the passes.
import settings
import /src/ranges { max_offset }

// A budget of bytes.
pub type ByteCount = Int where 0 <= it <= max_offset

pub ByteCount is Shown {
  fn text(self) -> Text { "{Int(self)}" }
}

pub ByteCount is FromText {
  misfit = "must be a size from 0 to 2^62 bytes, such as 500000, 500K or 2MiB" + no_bits

  fn read(text: Str) -> ByteCount? { ByteCount.of(try parse_size(text)) }
}

// The most bytes that one request may ask for.
pub type Longest = Int where 1 <= it <= max_offset

pub Longest is Shown {
  fn text(self) -> Text { "{Int(self)}" }
}

pub Longest is FromText {
  misfit = "must be a size from 1 to 2^62 bytes, such as 65535 or 64KiB" + no_bits

  fn read(text: Str) -> Longest? { Longest.of(try parse_size(text)) }
}

const no_bits = ", and can't end in b: sizes are in bytes, not bits"

// Pass volumes are quoted in bits, and the library would take 20Mb for 20MB.
fn parse_size(text: Str) -> Int? {
  if text.ends_with("b") { none } else { settings.SizeBase.decimal.parse_size(text) }
}

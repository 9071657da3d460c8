const alphabet = "ABCDEFGHIJKLMNOPQRSTUVWXYZ0123456789"

// A character of a code, and whether it's typed in lower case.
type Place = Int where 0 <= it < 36
data Typed { place: Place, is_lower: Bool }

// The hash that every release has stored for a printed code is that of its bare capitals and
// digits.
fn stored_hash(bare: Str) -> Hash { codec.hex(sha256.sha256(bare)) }

test "each letter and digit of a code counts, in either case, and nothing between them does" (
  pieces: List<(Text, Typed)>,
) {
  var pasted = "", bare = ""
  for (noise, typed) in pieces {
    for char in noise.chars {
      if not alphabet.contains("{char}".upper_ascii()) { pasted.push_char(char) }
    }

    symbol = alphabet[typed.place..typed.place + 1]
    pasted.add(if typed.is_lower { symbol.lower_ascii() } else { Text(symbol) })
    bare.add(symbol)
  }

  expect hash(pasted) == stored_hash(bare)
}

test "no character counts but A to Z and 0 to 9, even one that looks like them" {
  for number in 0..0x2_0000 {
    char = Char.of(u32(number)) else continue
    symbol = "{char}".upper_ascii()
    bare = if alphabet.contains(symbol) { "{symbol}A{symbol}" } else { "A" }
    expect hash("{char}A{char}") == stored_hash(bare)
  }
}

// Printed backup codes.
import codec
import sha256
import ./account { Hash }

const codes_per_sheet = 10

// Each code has 80 random bits, which is too many to search for even with its hash in hand.
pub fn new_sheet() -> List<Text> {
  List.filled_by(codes_per_sheet, _ => {
    code = codec.base32(Random.bytes(10))
    "{code[..4]}-{code[4..8]}-{code[8..12]}-{code[12..]}"
  })
}

// Only ASCII letters and digits count, in either case, since people type codes or paste them.
pub fn hash(code: Str) -> Hash {
  plain = code.upper_ascii().bytes.filter(byte => byte is 'A'..='Z' | '0'..='9')
  codec.hex(sha256.sha256(plain))
}

expect hash("ABCD-EFGH") == hash(" abcd efgh") and hash("ABCD-EFGH") != hash("ABCD-EFGI")

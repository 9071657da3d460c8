// The name of an account, a proof or a device. Capitals are refused, so that each has only one
// spelling, and "Phone" can't pass for a second device beside "phone".
pub type Name = Text
  where is_name(it), "must be 1 to 64 of a-z, 0-9 and -_.@, and start with a-z or 0-9"

fn is_name(text: Str) -> Bool {
  1 <= text.size <= 64
    and text[0] is 'a'..='z' | '0'..='9'
    and text.bytes.all(byte => byte is 'a'..='z' | '0'..='9' | '-' | '_' | '.' | '@')
}

expect ["ann", "ann.lee@example.com", "4g-modem"].all(text => is_name(text))
expect not ["", "Ann", "a b", "a/b", "a:b", "..", "é"].any(text => is_name(text))
expect is_name("a".repeat(64)) and not is_name("a".repeat(65))

// The name of an account, a food, a menu or a dinner.
pub type Name = Text
  where is_name(it), "must be 1 to 100 printable characters, with no space at either end"

fn is_name(text: Str) -> Bool {
  1 <= text.char_count() <= 100
    and text == text.trim()
    and text.bytes.all(byte => byte >= ' ' and byte != 0x7f)
}

expect is_name(each("Pho", "Crème brûlée", "Mac 'n' cheese"))
expect not is_name(each("", " rice", "rice ", "two\nlines"))
expect is_name("é".repeat(100)) and not is_name("e".repeat(101))

// The names of accounts, foods, menus and dinners.
import error
import unicode

// Any name that may be in the database. Some were saved when only ASCII was checked.
pub type Name = Text
  where is_name(it), "must be 1 to 100 printable characters, with no space at either end"

fn is_name(text: Str) -> Bool {
  1 <= text.char_count() <= 100
    and text == text.trim()
    and text.bytes.all(byte => byte >= ' ' and byte != 0x7f)
}

expect is_name(each("Pho", "Crème brûlée", "Mac 'n' cheese"))
expect not is_name(each("", " rice", "rice ", "two\nlines"))
expect is_name("é".repeat(100)) and not is_name("e".repeat(101))

// For the name of something new. Fails with 400 unless it keeps the rule in all of Unicode.
pub fn check_new(field: Str, name: Name) {
  if is_tidy(name) { return }
  fail error.with_field(error.bad_request("must be printable, with no space at either end"), field)
}

fn is_tidy(text: Str) -> Bool {
  text == unicode.trim_where(text, char => char.is_space() or is_zero_width_space(char))
    and not text.chars.any(char => char.is_unsafe_to_print())
}

fn is_zero_width_space(char: Char) -> Bool { char is '\u{200b}' | '\u{2060}' | '\u{feff}' }

expect is_tidy(each("Crème brûlée", "Soupe\u{a0}!", "親子\u{3000}丼", "Chili 🌶\u{fe0f}"))
expect not is_tidy(each("\u{a0}", "rice\u{2060}", "two\u{2028}lines", "two\u{85}lines"))

// Two names have the same key if they differ only in case, or in how a letter is encoded. Keys are
// saved, so this can't change. `unicode.name_key` would also ignore a stray space in an old name,
// and so keep out the tidy one.
pub fn key(name: Str) -> Text { unicode.nfc(unicode.fold_full(unicode.nfd(name))) }

// Makes pasted text plain. Every extent and quotation is of the text that this leaves.
import unicode

pub fn cleaned(pasted: Str) -> Text {
  without_markdown(with_plain_spaces(without_invisibles(pasted)))
}

// Drops each character that can't be seen, such as a direction mark or a joiner.
fn without_invisibles(text: Str) -> Text {
  var visible = "", rest = text
  while rest.next_char() is some(char) {
    if not unicode.is_default_ignorable(char) or (char == '\u{ad}' and breaks_word(visible, rest)) {
      visible.push_char(char)
    }
  }

  visible
}

// A soft hyphen shows only where a word goes on to the next line.
fn breaks_word(before: Str, after: Str) -> Bool {
  var start = before, rest = after, is_broken = false
  if start.next_back() is not some(last) or not unicode.is_letter(last) { return false }
  while rest.next_char() is some(char) {
    if char.is_space() or unicode.is_default_ignorable(char) {
      is_broken = is_broken or is_line_break(char)
    } else {
      return is_broken and unicode.is_letter(char)
    }
  }

  false
}

fn is_line_break(char: Char) -> Bool { char is '\n' | '\r' | '\u{c}' | '\u{2028}' | '\u{2029}' }

// Makes every kind of space and line break plain, and leaves the words alone.
fn with_plain_spaces(text: Str) -> Text {
  var plain = ""
  for char in text.replace("\r\n", "\n").chars {
    match char {
      _ if is_line_break(char) => plain.push('\n')
      '\u{a0}' | '\u{2002}'..='\u{200a}' | '\u{202f}' => plain.push(' ')
      else => plain.push_char(char)
    }
  }

  plain
}

// Drops the marks that make a line a heading or bold in Markdown, which would hide its number.
fn without_markdown(text: Str) -> Text {
  text.lines()
    .map(line => {
      unheaded = if line.starts_with("#") { line.trim_start_chars(ascii_set("# ")) } else { line }
      is_bold = unheaded.starts_with("**") and not unheaded.starts_with("***")
      if is_bold { unheaded[2..].replace_first("**", "") } else { "{unheaded}" }
    })
    .join("\n")
}

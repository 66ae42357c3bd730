// How the district's records refer to things.

// The name of a parcel, a levy, an agreement and so on. It's printed on statements as it is.
pub type Name = Text where is_printable(it), "can't be blank or hold control characters"

pub type Year = Int where 1000 <= it <= 9999

fn is_printable(name: Str) -> Bool {
  not name.is_blank() and name.chars.all(char => not char.is_unsafe_to_print())
}

// Reading trims plain spaces, but leaves others, such as a no-break space.
pub fn is_padded(name: Name) -> Bool {
  chars = name.char_list()
  [chars.first(), chars.last()].any(end => end is some(char) and "{char}".is_blank())
}

// They're the same, or differ only in capitals (A to Z).
pub fn are_alike(one: Name, other: Name) -> Bool {
  claim result == (one.lower_ascii() == other.lower_ascii())

  one.bytes.equals_no_case_ascii(other)
}

// Trims spaces of every kind, seen or unseen.
pub fn unpadded(text: Str) -> Text {
  chars = text.char_list().map(char => "{char}")
  first = chars.find_where(char => not char.is_blank()) else return ""
  last = chars.find_last_where(char => not char.is_blank()) else panic("there's a first")
  chars[first..=last].join("")
}

pub data Padded { name: Name }

pub Padded is Shown {
  fn text(self) -> Text { "{@name} has an unseen space around it, so type it again" }
}

// Such a name would pass for one that's taken. Name doesn't rule it out, and it isn't trimmed,
// because a saved ledger may have one, and its rows have to go on matching.
pub fn check_new(name: Name) {
  claim fails == is_padded(name)

  if is_padded(name) { fail Padded { name } }
}

expect is_printable("12-034 Café")
expect not is_printable(" ") and not is_printable("two\nlines")
expect is_padded("G-1\u{a0}") and is_padded("\u{feff}G-1") and not is_padded("G\u{a0}1")
expect unpadded("\u{feff} G\u{a0}1\u{a0}\n") == "G\u{a0}1" and unpadded("\u{a0}") == ""
expect are_alike("Café-1", "cAFé-1") and not are_alike("é", "É") and not are_alike("[", "\{")

// Names for varieties.
import unicode

pub const longest_name = 18

pub type Name = Text where 1 <= it.char_count() <= longest_name

const first_words: List<Text> = [
  "Golden", "Little", "Monsoon", "Lucky", "Silk", "Sunday", "Temple", "Roadside", "Velvet",
  "Copper", "Dancing", "Sleepy", "Royal",
]

const second_words: List<Text> = [
  "Thumb", "Moon", "Canoe", "Smile", "Tusk", "Parrot", "Lantern", "Comet", "Bangle", "Sickle",
  "Prince",
]

// The two lists' sizes have no common factor, so 143 numbers in a row get different names.
pub fn made_up_name(number: Size) -> Name {
  "{first_words[number % first_words.size]} {second_words[number % second_words.size]}"
}

pub fn read_name(typed: Str) -> Name? {
  if unicode.words(typed).all(word => is_invisible(word)) { return none }
  Name.of(unicode.trim(typed))
}

fn is_invisible(word: Str) -> Bool {
  unicode.trim_where(word, unicode.is_default_ignorable).is_empty()
}

expect Set.of(List.filled_by(143, number => made_up_name(number + 50))).size == 143
expect read_name("  Big Mike ") == some("Big Mike")
expect read_name(" \u{a0}") is none
expect read_name("é".repeat(18)) is not none and read_name("é".repeat(19)) is none
expect read_name("\u{200b} \u{3164}") is none
expect read_name("Mike \u{2764}\u{fe0f}") == some("Mike \u{2764}\u{fe0f}")

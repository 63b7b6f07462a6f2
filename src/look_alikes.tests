// Writes a name in the many ways that mean the same. Its tables come from Unicode's charts, and it
// calls nothing in the unicode package, so that it shares no mistake with the code.
import random

// This is all that Unicode calls white space.
pub const white_space = "\t\n\u{b}\u{c}\r \u{85}\u{a0}\u{1680}\u{2000}\u{2001}\u{2002}\u{2003}"
  + "\u{2004}\u{2005}\u{2006}\u{2007}\u{2008}\u{2009}\u{200a}\u{2028}\u{2029}\u{202f}\u{205f}"
  + "\u{3000}"

// This has both ends of each range of default ignorable characters, and the common ones between.
const invisible = "\u{ad}\u{34f}\u{61c}\u{115f}\u{1160}\u{17b4}\u{17b5}\u{180b}\u{180f}\u{200b}"
  + "\u{200c}\u{200d}\u{200e}\u{200f}\u{202a}\u{202e}\u{2060}\u{206f}\u{3164}\u{fe00}\u{fe0f}"
  + "\u{feff}\u{ffa0}\u{fff0}\u{fff8}\u{1bca0}\u{1bca3}\u{1d173}\u{1d17a}\u{e0000}\u{e0fff}"

// No two of these are the same name, though many come close.
pub const distinct_names: List<Text> = [
  "caf\u{e9}",
  "cafe",
  "caf\u{e8}",
  "brown rice",
  "brownrice",
  "brown-rice",
  "Brown rice",
  "m2",
  "m\u{b2}",
  "a",
  "\u{430}",
  "fig",
  "\u{fb01}g",
  "Vi\u{1ec7}t \u{c5} \u{d55c}",
]

// Returns the encodings that are canonically equivalent to a letter.
fn encodings(letter: Char) -> List<Text> {
  match letter {
    '\u{e9}' => ["\u{e9}", "e\u{301}", "e\u{341}"]
    '\u{e8}' => ["\u{e8}", "e\u{300}"]
    '\u{c5}' => ["\u{c5}", "\u{212b}", "A\u{30a}"]
    '\u{1ec7}' => ["\u{1ec7}", "\u{ea}\u{323}", "e\u{323}\u{302}", "e\u{302}\u{323}"]
    '\u{d55c}' => ["\u{d55c}", "\u{d558}\u{11ab}", "\u{1112}\u{1161}\u{11ab}"]
    else => ["{letter}"]
  }
}

fn pick(edit rng: random.Rng, chars: Str, count: Int) -> Text {
  choices = chars.char_list()
  var picked = ""
  for _ in 0..count { picked.push_char(choices[rng.below(choices.size)]) }
  picked
}

// Returns the name written in another way, with no spaces around it.
pub fn respelled(name: Str, edit rng: random.Rng) -> Text {
  var visible = ""
  for letter in name.chars {
    if letter == ' ' {
      // Plain spaces are favored, so that some spellings are all ASCII.
      kinds: Str = if rng.below(2) == 0 { " " } else { white_space }
      count = 1 + rng.below(3)
      visible.add(pick(edit rng, kinds, count))
    } else {
      choices = encodings(letter)
      visible.add(choices[rng.below(choices.size)])
    }
  }

  if rng.below(2) == 0 { return visible }
  var written = ""
  for char in visible.chars {
    if rng.below(4) == 0 { written.add(pick(edit rng, invisible, 1)) }
    written.push_char(char)
  }

  // Spaces between invisible characters are still around the name.
  hidden = "{pick(edit rng, invisible, 1)} {pick(edit rng, invisible, 1)}"
  match rng.below(3) {
    0 => hidden + written
    1 => written + hidden
    else => written
  }
}

// Returns a quoted cell, perhaps with spaces around the text.
pub fn cell(written: Str, edit rng: random.Rng) -> Text {
  (before, after) = (rng.below(2), rng.below(2))
  "\"{pick(edit rng, white_space, before)}{written}{pick(edit rng, white_space, after)}\""
}

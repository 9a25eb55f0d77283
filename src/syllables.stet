// Where a name can cut a word: at a syllable, or before the "s" of a plural.
part of phrases

// Marks those joints. `final_s` is the position of its last letter, if it's a plural.
fn mark_cuts(edit word: [Segment], final_s: Int?) {
  first_vowel = word.find_where(segment => is_vowel(segment.sound)) else return
  for at in first_vowel + 1..word.size {
    // Letters that make two sounds, such as "x", can't be split.
    if word[at].text_from < word[at - 1].text_to { continue }
    if word[at].letters_from == final_s {
      word[at].joint = :plural
    } else if starts_syllable(word[at..]) {
      word[at].joint = :syllable
    }
  }
}

// A syllable starts with a vowel, with one consonant before that, or with a pair such as "br".
fn starts_syllable(rest: [Segment]) -> Bool {
  match rest.first_items(3).find_where(segment => is_vowel(segment.sound)) {
    some(0) | some(1) => true
    some(2) => sounds.is_blend(rest[0].sound, rest[1].sound)
    else => false
  }
}

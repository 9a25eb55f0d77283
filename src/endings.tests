fn listed(word: Str) -> Text { forms(word).map(form => form.utf8_lossy()).join(" ") }

expect listed("bake") == "bake bakes baked baking"
expect listed("trim") == "trim trims trimmed trimming"
expect listed("agree") == "agree agrees agreeing agreed"
expect listed("free") == "free frees freeing"

test "a word is one of its own forms, even if it's little more than an ending" {
  word = each("", "a", "b", "qu", "if")
    + each("s", "es", "ed", "ing", "e", "y", "f", "ie", "ying", "eed")
  expect forms(word).has(word.bytes)
}

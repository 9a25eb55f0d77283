expect Word(each("", "42", "7up", "寿司", "b2b sales")) fails UnreadableWord { .. }
expect Word(each("h", "h at")) fails SilentWord { word: "h", .. }

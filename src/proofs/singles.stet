// Why `pick` leaves no match off without a reason.
part of singles

// The two sets have the letters of the list's sayings and names, and no others.
spec fn have_been_seen(
  list: [Single],
  words: [Word],
  sayings: Map<Size, Phrase>,
  seen_sayings: Set<List<u8>>,
  seen_names: Set<List<u8>>,
) -> Bool {
  (every chosen in list {
    sayings.get(chosen.found.saying) is some(saying)
      and seen_sayings.has(saying.letters)
      and letters_of_name(chosen.found, words, sayings) is some(name)
      and seen_names.has(name)
  })
    and (every letters in seen_sayings {
      any chosen in list { sayings.get(chosen.found.saying)?.letters == letters }
    })
    and every letters in seen_names {
      any chosen in list { letters_of_name(chosen.found, words, sayings) == letters }
    }
}

proof fn adding_keeps_reasons(
  done: [Match],
  list: [Single],
  next: Single,
  words: [Word],
  sayings: Map<Size, Phrase>,
  request: Request,
) {
  require list.size < request.count, singles_model.uses_of(next.found.word, list) < request.per_word
  require every found in done { accounts_for(found, list, words, sayings, request) }
  claim every found in done { accounts_for(found, list + [next], words, sayings, request) }
}

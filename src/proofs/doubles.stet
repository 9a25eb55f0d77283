// Why `pick` gives the one list that the rules allow.
part of doubles

// Whether nothing has ruled this pair out so far.
spec fn Picker.is_open(self, pair: Pair, words: [Word], sayings: Map<Size, Prospect>) -> Bool {
  doubles_model.is_pair(pair, words, sayings)
    and @room.has_room(pair, words)
    and not @passed.has(pair.choice())
    and not @seen_sayings.has(sayings[pair.saying].saying.letters)
}

// The two sets have the letters of the list's sayings and names, and no others.
spec fn have_been_seen(
  list: [Double],
  words: [Word],
  sayings: Map<Size, Prospect>,
  seen_sayings: Set<List<u8>>,
  seen_names: Set<List<u8>>,
) -> Bool {
  (every chosen in list {
    sayings.get(chosen.pair.saying) is some(prospect)
      and seen_sayings.has(prospect.saying.letters)
      and letters_of_name(chosen.pair, words, sayings) is some(name)
      and seen_names.has(name)
  })
    and (every letters in seen_sayings {
      any chosen in list {
        sayings.get(chosen.pair.saying) is some(prospect) and prospect.saying.letters == letters
      }
    })
    and every letters in seen_names {
      any chosen in list { letters_of_name(chosen.pair, words, sayings) == letters }
    }
}

// A word is closed at the name that fills its share or the list, and not before.
spec fn are_counted(
  list: [Double],
  uses: [Int],
  left: Room,
  words: [Word],
  request: Request,
) -> Bool {
  uses.size == words.size and left.closed_at.size == words.size and every word in 0..words.size {
    uses[word] == uses_of(word, list)
      and if left.closed_at[word] == never_closed {
        uses[word] < request.per_word and list.size < request.count
      } else {
        doubles_model.is_full_at(left.closed_at[word], word, list, words, request)
          and list.size > 0
          and left.closed_at[word] <= rank_of(list[list.size - 1].pair, words)
      }
  }
}

// The list is right as far as it goes, and every open pair ranks after it.
spec fn Picker.is_sound(
  self,
  words: [Word],
  sayings: Map<Size, Prospect>,
  request: Request,
) -> Bool {
  doubles_model.is_varied(@list, words, sayings, request)
    and have_been_seen(@list, words, sayings, @seen_sayings, @seen_names)
    and are_counted(@list, @uses, @room, words, request)
    and (every pair: Pair {
      if @is_open(pair, words, sayings) { ranks_after(pair, @list, words) }
    })
    and every pair: Pair {
      if is_kept(pair, words, sayings)
          and @room.has_room(pair, words)
          and not @is_open(pair, words, sayings) {
        doubles_model.is_like_listed(pair, @list, words, sayings)
      }
    }
}

spec fn ranks_after(pair: Pair, list: [Double], words: [Word]) -> Bool {
  every chosen in list { rank_of(chosen.pair, words) < rank_of(pair, words) }
}

spec fn Turn.is_valid(self, words: [Word], sayings: Map<Size, Prospect>) -> Bool {
  @rank == rank_of(@pair, words) and is_kept(@pair, words, sayings)
}

// Whether the pair's saying is in the queue, and no later than this pair would be.
spec fn is_waiting(pair: Pair, queue: [Turn], words: [Word]) -> Bool {
  any turn in queue {
    turn.pair.saying == pair.saying and turn.rank <= rank_of(pair, words)
  }
}

proof fn nothing_is_left(
  picker: Picker,
  words: [Word],
  sayings: Map<Size, Prospect>,
  request: Request,
) {
  require picker.is_sound(words, sayings, request)
  require picker.list.size >= request.count
    or every pair: Pair { not picker.is_open(pair, words, sayings) }
  claim doubles_model.is_the_list(picker.list, words, sayings, request)
}

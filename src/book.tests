import ./samples { book_of, entry_of, finished, missing }

test "an evening is unfinished until its eighth cookie or its last star" {
  expect not entry_of("a", 1).is_finished()
  expect not entry_of("a", 1, List.filled(5, missing(1)) + [:empty, :empty]).is_finished()
  expect entry_of("a", 1, List.filled(8, missing(1))).is_finished()
  expect entry_of("a", 1, [:empty, :empty, :empty]).is_finished()
}

test "a table is solved by missing all of its own passersby, or in practice" {
  entry = Entry {
    ..entry_of("a", 1, [missing(3), missing(2), missing(3), :empty]),
    solved_in_practice: [3],
  }

  expect [0, 1, 2, 3].map(course => entry.is_solved(course)) == [true, false, false, true]
  expect (entry.solved_count(), entry.score(), entry.stars()) == (2, 800, 2)
}

test "a seed that's in the book makes a replay, even if its first evening has no cookies" {
  book = book_of([entry_of("a", 7), finished("b", 7, 3), entry_of("b", 8), finished("a", 7, 1)])
  expect book.entries.map(entry => entry.is_replay) == [false, true, false]
}

test "a replay stays one in a book that has lost the first sitting" {
  expect book_of([Entry { ..finished("b", 7, 3), is_replay: true }]).best() is none
}

test "the best score leaves out replays, unfinished evenings and the one that's named" {
  expect Book.new().best() is none
  book = book_of([
    finished("a", 1, 0),
    finished("a", 2, 1),
    finished("b", 2, 3),
    entry_of("b", 3, [missing(3)]),
  ])
  expect book.best() == 100 and book.best(Sitting { run: "a", seed: 2 }) == 0
}

test "older news, or another cookie for the same table, takes nothing back" {
  kept = Entry { ..entry_of("a", 1, [missing(1), :empty]), solved_in_practice: [1] }
  cookies: List<Cookie> = each([], [missing(1)], [missing(3), :empty, :empty])
  expect book_of([kept, entry_of("a", 1, cookies)]).entries == [kept]
}

test "practice in one game and a new cookie in another are both kept, in either order" {
  practiced = Entry { ..entry_of("a", 1, [:empty]), solved_in_practice: [0] }
  played = entry_of("a", 1, [:empty, missing(1)])
  both = Entry { ..played, solved_in_practice: [0] }
  expect book_of([practiced, played]).entries == [both]
  expect book_of([played, practiced]).entries == [both]
}

test "a fresh seed is short, and isn't in the book" {
  book = book_of([entry_of("a", 999_998), entry_of("a", 999_999), entry_of("b", 0)])
  expect book.fresh_seed(5) == 5 and book.fresh_seed(999_998) == 1
}

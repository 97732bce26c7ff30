import ./helpers { book_of }

test "a tie goes to the earlier tour, and the sixth best drops out" {
  var book = book_of([
    Entry { rat: :fig, towns: [10, 10, 10, 10] },
    Entry { rat: :fig, towns: [15, 15, 15, 5] },
    Entry { rat: :fig, towns: [15, 15, 1, 0] },
    Entry { rat: :biscuit, towns: [15, 15, 10, 0] },
    Entry { rat: :fig, towns: [11, 11, 11, 11] },
  ])
  expect book.entries.map(entry => entry.total()) == [50, 44, 40, 40, 31]
  book.add(Entry { rat: :pearl, towns: [15, 11, 9, 5] })
  book.add(Entry { rat: :pepper, towns: [5, 9, 11, 15] })
  expect book.entries.map(entry => "{entry.rat.title} {entry.total()}")
    == ["Fig 50", "Fig 44", "Fig 40", "Biscuit 40", "Pearl 40"]
}

test "the book is the best five of all the tours there have been" (tours: List<Entry>) {
  ranked = tours.sorted_by(entry => -entry.towns.sum(coins => Int(coins)))
  expect book_of(tours).entries == ranked[..min(5, tours.size)]
}

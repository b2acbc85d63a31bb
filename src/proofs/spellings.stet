// Lemmas about choosing a value's spelling.
part of spellings

proof fn any_spelling_is_true(plain: Tie, written: Tie, spellings: [Spelling], exercise: Exercise) {
  spec pool = exercise.first + exercise.second
  spec cell = if plain.in_first > 0 { exercise.row.first } else { exercise.row.second }
  spec sample = if plain.in_first > 0 { exercise.first } else { exercise.second }

  require written == Tie { ..plain, text: written.text }
  require any value in pool { plain.is_true_of(value, exercise.first, exercise.second) }
  require are_spellings_of(spellings, cell, sample, pool)
  require spellings.has(Spelling { text: written.text, first_place: plain.first_place })

  claim is_as_typed(written, exercise)

  if spellings.find(Spelling { text: written.text, first_place: plain.first_place }) is some(at) {
    typed = sample[at]
    prove pool.has(typed) and typed.is_written_as(written.text)
    prove every value in pool {
      if plain.is_true_of(value, exercise.first, exercise.second) {
        written.is_true_of(typed, exercise.first, exercise.second)
      }
    } by {
      ties.first_place_names_tie(plain, value, typed, exercise.first, exercise.second)
    }
  }
}

proof fn no_spelling_is_lost(
  spellings: [Spelling],
  cell: Str,
  sample: [Fraction],
  pool: [Fraction],
  others: [Spelling],
  other_cell: Str,
  other_sample: [Fraction],
  other_pool: [Fraction],
) {
  require are_written_as(sample, cell.word_list()),
    are_written_as(other_sample, other_cell.word_list())
  require are_spellings_of(spellings, cell, sample, pool),
    are_spellings_of(others, other_cell, other_sample, other_pool)
  require is_permutation(cell.word_list(), other_cell.word_list()), is_permutation(pool, other_pool)

  claim every at, spelling in spellings { others.has(spelling) } by {
    word = cell.word_list()[at]
    if other_cell.word_list().find(word) is some(moved) {
      fractions.text_has_one_value(word, sample[at], other_sample[moved])
      prove others[moved] == spelling
    }
  }
}

proof fn finest_ignores_order(spellings: [Spelling], others: [Spelling], first_place: Int) {
  require every spelling in spellings { others.has(spelling) }
  require every spelling in others { spellings.has(spelling) }

  claim if finest(spellings, first_place) returns before
      and finest(others, first_place) returns after {
    before == after
  }
}

proof fn sample_order_is_ignored(
  cell: Str,
  sample: [Fraction],
  pool: [Fraction],
  other_cell: Str,
  other_sample: [Fraction],
  other_pool: [Fraction],
) {
  require are_written_as(sample, cell.word_list()),
    are_written_as(other_sample, other_cell.word_list())
  require is_permutation(cell.word_list(), other_cell.word_list()), is_permutation(pool, other_pool)

  claim every place: Size {
    if finest(spellings_in(cell, sample, pool), place) returns before
        and finest(spellings_in(other_cell, other_sample, other_pool), place) returns after {
      before == after
    }
  } by {
    if spellings_in(cell, sample, pool) returns spellings
        and spellings_in(other_cell, other_sample, other_pool) returns others {
      no_spelling_is_lost(
        spellings, cell, sample, pool, others, other_cell, other_sample, other_pool,
      )
      no_spelling_is_lost(
        others, other_cell, other_sample, other_pool, spellings, cell, sample, pool,
      )
      finest_ignores_order(spellings, others, place)
    }
  }
}

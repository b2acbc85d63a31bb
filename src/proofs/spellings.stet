// Lemmas about choosing a value's spelling.
part of spellings

proof fn any_spelling_is_true(plain: Tie, written: Tie, spellings: [Spelling], exercise: Exercise) {
  spec pool = exercise.first + exercise.second
  spec cell = if plain.in_first > 0 { exercise.row.first } else { exercise.row.second }
  spec sample = if plain.in_first > 0 { exercise.first } else { exercise.second }

  require written == Tie { ..plain, value: written.value }
  require any value in pool { plain.is_true_of(value, exercise.first, exercise.second) }
  require are_spellings_of(spellings, cell, sample, pool)
  require spellings.has(Spelling { text: written.value, first_place: plain.first_place })

  claim is_as_typed(written, exercise)

  if spellings.find(Spelling { text: written.value, first_place: plain.first_place }) is some(at) {
    typed = sample[at]
    prove pool.has(typed) and typed.is_written_as(written.value)
    prove every value in pool {
      if plain.is_true_of(value, exercise.first, exercise.second) {
        written.is_true_of(typed, exercise.first, exercise.second)
      }
    } by {
      ties.first_place_names_tie(plain, value, typed, exercise.first, exercise.second)
    }
  }
}

// Words a worked key, in the report's style.
import unicode
import ./exercises { Exercise }
import ./fractions { Fraction }
import ./ranks { Ranking }
import ./spellings
import ./ties { Tie }
import ./worked { Region, TotalRow, WorkedKey }
import ./wording { conclusion, exact_text, halved }

// How the first table shows its values.
pub type ValueStyle = plain | as_written

pub fn describe(exercise: Exercise, style: ValueStyle) -> Text {
  // **The numbers that are put into words are this exercise's own.**
  claim before working(listed, ranked, solved, alpha) {
    (if style == :plain { listed == ties.list(exercise.first, exercise.second) })
      and (if style == :as_written { listed == spellings.ties_as_written(exercise) })
      and ranked == Ranking.shared(exercise.first, exercise.second)
      and solved == WorkedKey(ranked, exercise.alternative, exercise.alpha)
      and alpha == exercise.alpha
  }

  values = list_values(exercise, style)
  ranking = Ranking.shared(exercise.first, exercise.second)
  key = WorkedKey(ranking, exercise.alternative, exercise.alpha)
  heading = "{wording.name(exercise)} ({wording.question(exercise)})"
  "{heading}\n{working(values, ranking, key, exercise.alpha)}"
}

fn list_values(exercise: Exercise, style: ValueStyle) -> List<Tie> {
  match style {
    :plain => ties.list(exercise.first, exercise.second)
    :as_written => spellings.ties_as_written(exercise)
  }
}

fn working(values: [Tie], ranking: Ranking, key: WorkedKey, alpha: Fraction) -> Text {
  answer = key.answer
  value_table(values)
    + "  Rank total: {rank_sum(values, answer.doubled_total)}\n"
    + "  Groups: {answer.p.denominator}, with average total {halved(ranking.doubled_mean())}\n"
    + total_table(key.rows)
    + region_lines(key.region, alpha)
    + "  Answer: {conclusion(answer.is_significant)}, p = {exact_text(answer.p, alpha)}\n"
}

fn value_table(values: [Tie]) -> Text {
  var lines: List<List<Text>> = [["  value", "first", "second", "places", "rank"]]
  for tie in values {
    lines.push([
      "  {tie.text}",
      "{tie.in_first}",
      "{tie.in_second}",
      span("{tie.first_place}", "{tie.last_place}"),
      halved(tie.doubled_rank()),
    ])
  }

  unicode.format_table(lines, [])
}

fn rank_sum(values: [Tie], doubled_total: Int) -> Text {
  terms = values.flat_map(tie => List.filled(tie.in_first, halved(tie.doubled_rank())))
  if terms.size == 1 { terms[0] } else { "{terms.join(" + ")} = {halved(doubled_total)}" }
}

fn total_table(rows: [TotalRow]) -> Text {
  var lines: List<List<Text>> = [["  total", "groups", "counted", "significant"]]
  for row in rows {
    lines.push([
      "  {span(halved(row.doubled_lowest), halved(row.doubled_highest))}",
      "{row.groups}",
      row.counted.name,
      if row.is_significant { "yes" } else { "no" },
    ])
  }

  unicode.format_table(lines, [])
}

fn span(lowest: Str, highest: Str) -> Text {
  if lowest == highest { lowest } else { "{lowest} to {highest}" }
}

fn region_lines(region: Region, alpha: Fraction) -> Text {
  match region {
    :empty(p) => "  Significant totals: none\n  Smallest possible p: {exact_text(p, alpha)}\n"
    :tails(tails) => {
      var sides = List<Text>()
      if tails.doubled_at_most is some(doubled) { sides.push("{halved(doubled)} or less") }
      if tails.doubled_at_least is some(doubled) { sides.push("{halved(doubled)} or more") }
      "  Significant totals: {sides.join(", ")}\n  True size: {exact_text(tails.true_size, alpha)}\n"
    }
  }
}

// **Reordering a sample never changes a worked key.**
pub proof fn order_is_ignored(exercise: Exercise, reordered: Exercise, style: ValueStyle) {
  require is_permutation(exercise.first, reordered.first),
    is_permutation(exercise.second, reordered.second)
  require exercise.row.name == reordered.row.name, exercise.alternative == reordered.alternative
  require exercise.row.alpha == reordered.row.alpha, exercise.alpha == reordered.alpha
  require if style == :as_written {
    is_permutation(exercise.row.first.word_list(), reordered.row.first.word_list())
      and is_permutation(exercise.row.second.word_list(), reordered.row.second.word_list())
  }

  claim if describe(exercise, style) returns before and describe(reordered, style) returns after {
    before == after
  } by {
    ties.order_is_ignored(exercise.first, exercise.second, reordered.first, reordered.second)
    ranks.order_is_ignored(exercise.first, exercise.second, reordered.first, reordered.second)
    if style == :as_written { spellings.order_is_ignored(exercise, reordered) }
  }
}

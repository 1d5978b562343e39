// Compares outlines with series and without. It doesn't use the model's rules, in case they're
// wrong.
import ./draw
import ./model/generators { crowded_tree, random_tree, varied_tree }
import ./model/nodes { Node }
import ./model/reader
import ./tree { FolderId }

// Returns each warning of the top line's, with its count.
fn told_at_top(survey: Survey, budget: Int) -> Map<Text, Int> {
  told = reader.read_page(draw.outline_text(survey, budget, none))[0].warnings(1)
  if told.in_all.is_empty() { told.own } else { told.in_all }
}

fn check_nothing_is_hidden(top: Node, budget: Int) {
  (plain, folded) = (Survey(top.to_tree(), finds_series: false), Survey(top.to_tree()))
  told = told_at_top(folded, budget)
  for oddity, count in told_at_top(plain, budget) { expect (told.get(oddity) else 0) >= count }

  // What's flagged keeps its row, and the same warning.
  for at in 0..plain.tree.folders.size {
    rows = folded.rows(FolderId.at(folded.tree.folders, at))
    for row in plain.rows(FolderId.at(plain.tree.folders, at)) {
      if not row.has_warning(plain.tree) { continue }
      same = rows.first_where(each => each.members == row.members) else panic("a row is gone")
      expect same.gaps == row.gaps and (row.standout is none or same.standout == row.standout)
    }
  }
}

test "a series never hides a warning" (seed: u64, extra_lines: u8) {
  check_nothing_is_hidden(varied_tree(seed), 1 + Int(extra_lines) % 20)
  check_nothing_is_hidden(random_tree(seed), 1 + Int(extra_lines) % 20)
  check_nothing_is_hidden(crowded_tree(seed), 1 + Int(extra_lines) % 20)
}

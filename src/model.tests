// Draws generated trees, reads the text back, and checks all that it says against a plain model.
import random
import ./model/builders { Step, built_from, merge }
import ./model/generators { crowded_tree, random_tree, varied_tree }
import ./model/nodes { Kind, Node }
import ./model/page_checks { check_outlines }

test "an outline is true of a tree with every kind of entry" (seed: u64, extra_lines: u8) {
  _ = check_outlines(random_tree(seed), [1, 2 + Int(extra_lines) % 20, 1000])
}

test "an outline is true of a tree whose folders differ in quantity" (seed: u64, extra_lines: u8) {
  _ = check_outlines(varied_tree(seed), [1, 2 + Int(extra_lines) % 20, 1000])
}

test "an outline is true of a folder with rival crowds" (seed: u64, extra_lines: u8) {
  _ = check_outlines(crowded_tree(seed), [1, 2 + Int(extra_lines) % 20, 1000])
}

// Up to 15 more folders are named like the rest, or aren't, and each hides something in some way.
test "an outline is true of crowds with unread folders beside them" (seed: u64, count: u8) {
  var top = crowded_tree(seed), rng = random.new(seed)
  kin_share = F64(rng.below(3)) / 2.0
  for at in 0..Int(count) % 16 {
    name = "{if rng.chance(kin_share) { "n" } else { "p" }}{200 + at}"
    kind = [Kind.skipped, :locked, :failed, :mounted, :unknown][rng.below(5)]
    way: List<Text> = if kind is :unknown or rng.chance(0.5) { [name] } else { [] }
    merge(edit top, way, Node { name, kind })
  }

  _ = check_outlines(top, [1000])
}

test "an outline is true of small trees that are built a step at a time" (
  steps: List<Step>,
  extra_lines: u8,
) {
  _ = check_outlines(built_from(steps), [1 + Int(extra_lines) % 40])
}

test "a fixed sample of random trees reaches every kind of line" {
  set_time_limit(120s)
  var pages = List<Text>()
  for seed in 0..1000 {
    pages.push(check_outlines(random_tree(u64(seed)), [1 + seed % 12, 1000]))
  }

  for sign in [
    "(alike,",
    "but for numbers",
    "~, ",
    " more,",
    " more}",
    "… ",
    " kB ",
    "}.jpg",
    `}\x0a`,
    `\xff`,
    "[! locked folder",
    "[! unreadable entry",
    "mounted inside",
    "(skipped)",
    "folders skipped)",
    "B in ",
    "special files]",
    "among",
    "beside",
    "gap: skips",
    ", as at",
    "[! loop]",
    "[! broken link]",
    "looping links)",
    `(link to \x1b`,
  ] {
    expect pages.count(page => page.contains(sign)) >= 5
  }
}

test "a fixed sample of varied trees reaches every kind of series, and of warning about one" {
  set_time_limit(120s)
  pages =
    List.filled_by(300, seed => check_outlines(varied_tree(u64(seed)), [1, 2 + seed % 12, 1000]))
  for sign in [
    " files, first ",
    " links, first ",
    "similar  (first ",
    "similar  (showing ",
    "similar  (each holds ",
    "similar  [! gap: skips",
    "similar  [! 1 ",
    "similar]",
    "similar, ",
    "each holds 1 to ",
    ", usually ",
    "B in ",
    `\x20more, last `,
  ] {
    expect pages.count(page => page.contains(sign)) >= 3
  }
}

test "a fixed sample of rival crowds reaches every kind of odd folder" {
  set_time_limit(120s)
  pages = List.filled_by(600, seed => check_outlines(crowded_tree(u64(seed)), [1000]))
  for sign in [
    ": adds ",
    " and not ",
    "numbered differently",
    ", usually ",
    "odd ones out beside",
    "(skipped)",
  ] {
    expect pages.count(page => page.contains(sign)) >= 3
  }
}

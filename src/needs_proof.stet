// Why the glyphs of a text can be found a cluster at a time.
part of needs

proof fn glyphs_join(before: [Int], after: [Int]) {
  require before.size == 0 or after.size == 0 or not is_selector(after[0])
  claim glyphs_in(before + after) == glyphs_in(before) + glyphs_in(after)
  decreases before.size

  if before.size > 0 { glyphs_join(before[1..], after) }
  if before.size > 1 { glyphs_join(before[2..], after) }
}

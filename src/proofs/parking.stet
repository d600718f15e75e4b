part of parking

proof fn somebody_is_left(families: [Family], odd: [Size]) {
  require odd.size == families.size, odd.sum() < families.count(family => family.riders > 0)
  claim any i, family in families { family.riders > 0 and odd[i] == 0 }
}

proof fn parts_add_up(families: [Family], even: Int, odd: [Size], parts: [Int]) {
  require odd.size == families.size, parts.size == families.size
  require every i, family in families {
    parts[i] == (if family.riders > 0 { even } else { 0 }) + odd[i]
  }

  claim parts.sum() == even * families.count(family => family.riders > 0) + odd.sum()
}

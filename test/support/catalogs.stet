import thesaurus { Counts }

// Puts the part between each shop and its shelf, so that all such parts keep the same company. It's
// there twice, since by default a context that's seen only once is dropped.
pub fn add_to_every_shop(edit counts: Counts, part: Str, shops: Int) {
  for shop in 0..shops {
    for _ in 0..2 { counts.add(["shop{shop}", part, "shelf{shop}"]) }
  }
}

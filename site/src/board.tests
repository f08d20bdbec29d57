import test_tabs { css }
import ./steps { open_design }

with test_tabs

test "in crowded machines, each face on a chute is drawn whole, and larger than a die" {
  (design, count) = each(
    ("BCDEFG-ACDEFP-ABEFGH-ABCFGP-ABCGHP-ABCDHP-ABCDEP-ABCDEP-50", 48),
    ("AAAAAB-AAAAAC-AAABBD-AABBCE-AAACCF-BBBDDG-AAAEEH-AAAFFP-1", 43),
  )
  tab = open_design(design)
  (labels, shelves) =
    (tab.bounding_boxes(css("[data-chute] .die")), tab.bounding_boxes(css(".shelf")))
  die = tab.bounding_boxes(css("#dice .die"))[0]
  expect labels.size == count
  for index, face in labels {
    expect not (labels[..index] + shelves).any(other => other.overlaps(face))
    expect face.width > die.width
  }
}

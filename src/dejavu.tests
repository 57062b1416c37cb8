// How wide words really are in DejaVu Sans, as HarfBuzz measures them from the font's own files.

pub const name_characters = " 0123456789ABCDEFGHIJKLMNOPQRSTUVWXYZabcdefghijklmnopqrstuvwxyz"

// The rest are the signs in the drawing's own words.
pub const characters = "(),-./:'" + name_characters

// Lengths are in 2048ths of the font size, and the advances are in the order of `characters`. The
// pairs that the font draws closer together are left out, so no width is too small.
data Face { advances: List<Int>, spread_pairs: List<(Text, Int)> }

const regular = Face {
  advances: [
    799, 799, 651, 739, 651, 690, 690, 563, 651, 1303, 1303, 1303, 1303, 1303, 1303, 1303, 1303,
    1303, 1303, 1401, 1405, 1430, 1577, 1294, 1178, 1587, 1540, 604, 604, 1343, 1141, 1767, 1532,
    1612, 1235, 1612, 1423, 1300, 1251, 1499, 1401, 2025, 1403, 1251, 1403, 1255, 1300, 1126, 1300,
    1260, 721, 1300, 1298, 569, 569, 1186, 569, 1995, 1298, 1253, 1300, 1300, 842, 1067, 803, 1298,
    1212, 1675, 1212, 1212, 1075,
  ],
  spread_pairs: [
    ("-G", 75),
    ("-J", 114),
    ("-O", 57),
    ("-Q", 75),
    ("-o", 38),
    ("AA", 57),
    ("LA", 47),
    ("O-", 57),
    ("Q-", 57),
    ("SA", 38),
    ("o-", 38),
  ],
}

const bold = Face {
  advances: [
    936, 936, 778, 850, 778, 748, 819, 627, 713, 1425, 1425, 1425, 1425, 1425, 1425, 1425, 1425,
    1425, 1425, 1585, 1561, 1503, 1700, 1399, 1399, 1681, 1714, 762, 762, 1587, 1305, 2038, 1714,
    1741, 1501, 1741, 1577, 1475, 1397, 1663, 1585, 2259, 1579, 1483, 1485, 1382, 1466, 1214, 1466,
    1389, 891, 1466, 1458, 702, 702, 1362, 702, 2134, 1458, 1407, 1466, 1466, 1010, 1219, 979, 1458,
    1335, 1892, 1321, 1335, 1192,
  ],
  spread_pairs: [
    ("A,", 38),
    ("A.", 38),
    ("A:", 38),
    ("C-", 47),
    ("CS", 38),
    ("D-", 38),
    ("O-", 38),
    ("Py", 38),
    ("Q-", 38),
    ("R,", 38),
    ("R.", 38),
    ("TT", 47),
  ],
}

// Some viewers round each step to a whole pixel, and this is the wider of the two ways.
pub fn width(words: Str, size: F64, is_bold: Bool) -> F64 {
  face = if is_bold { bold } else { regular }
  var steps = List<F64>()
  for i, c in words.bytes {
    at = characters.find(c) else panic("{words} has a character that wasn't measured")
    steps.push(size * F64(face.advances[at]) / 2048.0)
    for (pair, extra) in face.spread_pairs {
      if words[i..].starts_with(pair) { steps.push(size * F64(extra) / 2048.0) }
    }
  }

  max(steps.sum(), steps.sum(step => step.round()))
}

// The colors that hair and skin come in, as a hue in degrees, a saturation and a lightness.
import json { Json }

pub table Dye | label: Str | hue: Int | saturation: Int | lightness: Int {
  copper      | "Copper"   | 17       | 66              | 47
  chestnut    | "Chestnut" | 18       | 42              | 31
  raven       | "Raven"    | 240      | 16              | 22
  honey       | "Honey"    | 38       | 66              | 61
  silver      | "Silver"   | 235      | 14              | 76
  rose        | "Rose"     | 346      | 58              | 68
  lagoon      | "Lagoon"   | 184      | 44              | 40
  violet      | "Violet"   | 272      | 32              | 47
}

pub table Complexion | label: Str | hue: Int | saturation: Int | lightness: Int {
  fair               | "Fair"     | 24       | 76              | 87
  warm               | "Warm"     | 28       | 62              | 77
  tan                | "Tan"      | 26       | 48              | 63
  brown              | "Brown"    | 22       | 42              | 49
  deep               | "Deep"     | 19       | 38              | 37
}

pub Dye is Json
pub Complexion is Json

// Each section is known by a letter and a color, which go by its position.
pub table Tag | letter: Str | hue: Int {
  a           | "A"         | 12
  b           | "B"         | 178
  c           | "C"         | 42
  d           | "D"         | 262
  e           | "E"         | 105
  f           | "F"         | 330
  g           | "G"         | 212
  h           | "H"         | 68
}

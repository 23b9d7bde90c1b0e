// The troupe, from the sturdiest to the lightest. `kilos` is what each one weighs, and `strength`
// is the most that they can carry besides that.
pub table Acrobat | title: Str | kilos: Int | strength: Int {
  bruno           | "Bruno"    | 98         | 290
  olga            | "Olga"     | 91         | 270
  tiny            | "Tiny"     | 87         | 260
  magda           | "Magda"    | 78         | 240
  kofi            | "Kofi"     | 72         | 200
  sven            | "Sven"     | 66         | 180
  yuki            | "Yuki"     | 59         | 190
  lola            | "Lola"     | 54         | 140
  remy            | "Remy"     | 47         | 120
  pip             | "Pip"      | 38         | 100
}

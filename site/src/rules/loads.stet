// What the staff hold. Everyone has two of the same thing, and `grams` is the weight of one.
pub table Load | label: Str       | short_label: Str | grams: Int {
  staplers     | "staplers"       | "Staplers"       | 400
  coffee       | "coffee pots"    | "Coffee"         | 1300
  phones       | "desk phones"    | "Phones"         | 2100
  binders      | "ring binders"   | "Binders"        | 3000
  cakes        | "farewell cakes" | "Cakes"          | 4000
  trophies     | "sales trophies" | "Trophies"       | 5000
  monitors     | "old monitors"   | "Monitors"       | 6200
  goldfish     | "goldfish bowls" | "Goldfish"       | 7500
  ferns        | "potted ferns"   | "Ferns"          | 9000
}

pub const load_count = Load.all.size

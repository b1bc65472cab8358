// The people at the desks.

pub type Hair = bun | bald | bob | curls | parted | visor

pub table Clerk | title: Str | hair: Hair | has_glasses: Bool | has_moustache: Bool | skin: Literal
    | hair_color: Literal | coat: Literal {
  pym   | "Miss Pym"  | :bun    | true  | false | "#f3c9a5" | "#a8522b" | "#3f7f78"
  okoro | "Mr. Okoro" | :parted | false | true  | "#8d5a3b" | "#1f1712" | "#3c4d7c"
  rao   | "Mrs. Rao"  | :bob    | false | false | "#c68d5f" | "#241a1a" | "#b0452f"
  grubb | "Mr. Grubb" | :bald   | true  | true  | "#f0bd9c" | "#8f8b85" | "#6b5a3c"
  voss  | "Ms. Voss"  | :curls  | false | false | "#74482f" | "#21160f" | "#c8922c"
  finch | "Old Finch" | :visor  | false | true  | "#ecc4a4" | "#d9d6cf" | "#555c60"
  sato  | "Dr. Sato"  | :bob    | true  | false | "#efcda2" | "#4b4a52" | "#7a4a7c"
}

// The clerks take the desks in turn, from a different one on each floor.
pub fn clerk_at(floor_number: Int, desk: Int) -> Clerk {
  Clerk.all[((floor_number - 1) * 2 + desk).floor_mod(Clerk.all.size)]
}

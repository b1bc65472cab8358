// A row of stars, of which the first few are lit.

pub view Stars(lit: Int, out_of: Int) {
  <span class="stars" role="img" aria-label="{lit} of {out_of} stars">
    <span class="lit">{"★".repeat(lit)}</span>
    {"☆".repeat(out_of - lit)}
  </span>
}

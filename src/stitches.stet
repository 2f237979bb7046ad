// The symbols of a chart. Each shows how a stitch looks from the right side of the fabric.

// `uses` is how many loops a stitch takes from the row below, and `leaves` how many it puts on the
// needle for the row above.
pub table Stitch      | key: Char | symbol: Str | uses: Size | leaves: Size | title: Str {
  knit                | 'k'       | "·"         | 1          | 1            | "knit"
  purl                | 'p'       | "–"         | 1          | 1            | "purl"
  yarn_over           | 'o'       | "○"         | 0          | 1            | "yarn over"
  right_decrease      | '/'       | "/"         | 2          | 1            | "right decrease"
  left_decrease       | '\\'      | "\\"        | 2          | 1            | "left decrease"
  centered_double     | 'a'       | "▲"         | 3          | 1            | "centered double decrease"
  right_double        | '>'       | "◢"         | 3          | 1            | "right double decrease"
  left_double         | '<'       | "◣"         | 3          | 1            | "left double decrease"
  right_purl_decrease | ']'       | "◿"         | 2          | 1            | "right purl decrease"
  left_purl_decrease  | '['       | "◺"         | 2          | 1            | "left purl decrease"
  twisted             | 't'       | "Ω"         | 1          | 1            | "twisted knit"
  slip                | 'v'       | "V"         | 1          | 1            | "slip"
  make_one            | 'm'       | "M"         | 0          | 1            | "make one"
  three_from_one      | 'w'       | "Ψ"         | 1          | 3            | "three from one"
  no_stitch           | 'x'       | "░"         | 0          | 0            | "no stitch"
}

pub fn Stitch.from_key(key: Char) -> Stitch? { Stitch.all.first_where(stitch => stitch.key == key) }

// Claims count loops with these two, so that a slip in the two below can't change them as well.
pub spec fn total_uses(cells: [Stitch]) -> Int { cells.sum(stitch => Int(stitch.uses)) }

pub spec fn total_leaves(cells: [Stitch]) -> Int { cells.sum(stitch => Int(stitch.leaves)) }

pub fn loops_used(row: [Stitch]) -> Int { row.sum(stitch => Int(stitch.uses)) }

pub fn loops_left(row: [Stitch]) -> Int { row.sum(stitch => Int(stitch.leaves)) }

// Terms and lemmas for the claims in search.stet.
part of search

spec fn Formula.is_true_at(self, point: Point) -> Bool {
  match self {
    :inequality(inequality) => inequality.is_true_at(point)
    :all(parts) => every part in parts { part.is_true_at(point) }
    :any(parts) => any part in parts { part.is_true_at(point) }
  }
}

spec fn Goal.is_true_at(self, point: Point) -> Bool {
  (every inequality in @inequalities { inequality.is_true_at(point) })
    and every options in @choices {
      any option in options { option.is_true_at(point) }
    }
}

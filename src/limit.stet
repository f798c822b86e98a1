// A limit on how many nodes one community may have.

// A lone edge already has two nodes, so no cut could keep to a smaller limit.
pub const min_limit = 2

pub data LimitTooSmall { max_nodes: Int }

LimitTooSmall is Shown {
  fn text(self) -> Text {
    "the limit on a community's nodes is {@max_nodes}, and must be at least {min_limit}"
  }
}

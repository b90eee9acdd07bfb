import /src/samples { plain_policy }

const limited_policy = Policy { ..plain_policy, max_dollars_per_litre: 2 }

test needs_review {
  none, limited_policy           => true
  plain_policy, Policy { ..limited_policy, hardship_budget: 9 } => true
  plain_policy, limited_policy   => false
  limited_policy, limited_policy => false
  limited_policy, plain_policy   => false
  plain_policy, plain_policy     => true
}

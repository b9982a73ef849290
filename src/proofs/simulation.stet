// The lemmas for simulation's proofs.
part of simulation

proof fn sums_balance(years: [Totals]) {
  require every year in years { is_balanced(year) }

  spec recovered = years.sum(year => year.amounts.recovered)
  spec retained = years.sum(year => year.amounts.retained)
  claim recovered + retained == years.sum(year => year.amounts.loss)
  claim years.sum(year => year.simple_recovery) <= recovered
  claim years.sum(year => year.premium) <= recovered
  claim years.sum(year => year.over_limit) <= retained
}

proof fn rank_ignores_order(cents: Int, a: [Cents], b: [Cents], k: Int) {
  require is_permutation(a, b)
  claim is_kth_largest(cents, a, k) == is_kth_largest(cents, b, k)
}

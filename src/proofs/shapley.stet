part of shapley

proof fn counts_are_factorials(size: Int) {
  require 0 <= size <= groups.max_members
  claim order_counts[size] == factorial(size) by {
    unfold factorial(8) 9
    cases size
  }
}

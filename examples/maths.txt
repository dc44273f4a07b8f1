# A small, made-up library. Each file is followed by its results, which are indented:
#   NAME  SECONDS-TO-CHECK  THE RESULTS THAT IT USES
Logic.Basic
  em                  0.3
  not_not             0.4  em
  funext              0.5
Data.Nat
  nat_induction       0.6
  add_comm            0.8  nat_induction
  mul_comm            1.1  add_comm nat_induction
  le_total            0.9  em nat_induction
  strong_induction    1.4  nat_induction le_total not_not
Data.List
  list_induction      0.7  nat_induction
  length_append       1.0  list_induction add_comm
  sum_append          1.2  list_induction add_comm
  perm_refl           2.5  list_induction funext
  merge_sorted        9.0  list_induction le_total
  merge_sort_perm    14.0  merge_sorted perm_refl strong_induction
  merge_sort_stable  18.0  merge_sort_perm length_append
Algebra.Group
  mul_left_cancel     1.5  funext
  inv_inv             1.2  mul_left_cancel
  pow_add             2.4  nat_induction add_comm
Algebra.Ring
  mul_zero            1.3  mul_left_cancel
  neg_mul_neg         2.1  mul_zero inv_inv
  binomial            6.5  pow_add sum_append mul_comm
Algebra.Order
  mul_nonneg          2.0  mul_zero le_total
  neg_nonneg          1.6  inv_inv le_total
  abs_triangle        3.2  neg_nonneg
Data.Real
  cauchy_complete    21.0  abs_triangle strong_induction
  archimedean         8.0  cauchy_complete
  sup_exists         16.0  cauchy_complete archimedean
Topology.Basic
  open_union          4.0  funext
  continuous_comp     5.5  open_union
  compact_image      12.0  continuous_comp not_not
Analysis.Limits
  mul_self_nonneg     0.3  mul_nonneg neg_mul_neg neg_nonneg
  sq_nonneg           0.2  mul_self_nonneg pow_add
  limit_unique       11.0  abs_triangle archimedean
  squeeze            14.0  limit_unique sq_nonneg
  heine_borel        33.0  sup_exists compact_image squeeze
Analysis.Derivative
  chain_rule         17.0  limit_unique continuous_comp
  mean_value         24.0  chain_rule heine_borel
Algebra.Polynomial
  degree_mul          7.0  binomial length_append
  discriminant        9.5  sq_nonneg degree_mul
  factor_theorem     12.0  degree_mul
LinearAlgebra.Matrix
  det_mul            26.0  sum_append neg_mul_neg
  cayley_hamilton    31.0  det_mul factor_theorem
LinearAlgebra.Inner
  cauchy_schwarz     13.0  sq_nonneg discriminant
  gram_schmidt       22.0  cauchy_schwarz det_mul
NumberTheory.Primes
  prime_factors       8.0  strong_induction mul_comm
  fermat_little      11.0  prime_factors factor_theorem
NumberTheory.Squares
  two_squares        19.0  fermat_little sq_nonneg
  four_squares       28.0  two_squares
FieldTheory.Galois
  splitting_field    25.0  factor_theorem prime_factors
  galois_theorem     41.0  splitting_field cayley_hamilton
Computing.Sorting
  sort_lower_bound   15.0  merge_sort_stable strong_induction

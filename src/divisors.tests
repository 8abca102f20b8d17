test prime_factors {
  1             => []
  2             => [2]
  49            => [7]
  1_000_000     => [2, 5]
  4_294_967_291 => [4_294_967_291]
  4_294_967_295 => [3, 5, 17, 257, 65_537]
}

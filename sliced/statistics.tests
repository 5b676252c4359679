// Says whether counts could have come from equally likely choices, by Pearson's chi-squared test.
// The limit is Laurent and Massart's, which fair counts pass all but once in e^20 times.
pub fn looks_uniform(counts: [Int]) -> Bool {
  mean = F64(counts.sum()) / F64(counts.size)
  freedom = F64(counts.size - 1)
  var chi_squared = 0.0
  for count in counts { chi_squared += (F64(count) - mean).powi(2) / mean }
  chi_squared <= freedom + 2.0 * (20.0 * freedom).sqrt() + 40.0
}

expect looks_uniform([10_050, 9900, 10_050])
expect not looks_uniform([11_000, 9500, 9500])

test "the quick logarithm is within 1% of the real one" {
  for hundredths in 1..400 {
    x = F64(hundredths) / 100.0
    expect (quick_log2(x) - x.log2()).abs() <= 0.01 * x.log2().abs()
  }
}

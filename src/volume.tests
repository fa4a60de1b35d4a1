test "a volume's spans have to be in order, apart and within 32 bits" {
  (first, second) = (Span { start: 0, end: 2 }, Span { start: 3, end: 4 })
  expect are_holdings([first, second]) and are_holdings([second])
  expect not are_holdings([])
    and not are_holdings([second, first])
    and not are_holdings([first, first])
  expect not are_holdings([first, Span { start: 2, end: 4 }])
  expect not are_holdings([Span { start: 0, end: 1 << 32 }])
}

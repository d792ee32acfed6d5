test "each sip ends up in one column" {
  var ledger = Ledger(3)
  for _ in 0..7 { ledger.sip() }
  for _ in 0..2 { ledger.burn() }
  for _ in 0..5 { ledger.feed() }
  expect (ledger.sipped, ledger.burned, ledger.fed, ledger.carried) == (7, 2, 5, 3)
}

expect Ledger(60).is_full() and not Ledger(59).is_full()
expect Ledger(0).is_empty() and not Ledger(1).is_empty()

import ./samples { coconut_nap }

test "a mistake on the join between figures goes to the one that caused it" {
  expect slip_of(coconut_nap, Mistake { fault: :early, slot: 4 })
    == Slip { fault: :early, figure: :coconut, step: 4 }
  expect slip_of(coconut_nap, Mistake { fault: :dropped, slot: 4 })
    == Slip { fault: :dropped, figure: :nap, step: 0 }
  expect slip_of(coconut_nap, Mistake { fault: :dropped, slot: 8 })
    == Slip { fault: :dropped, figure: :nap, step: 4 }
}

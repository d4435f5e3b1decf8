import ./figures { kilograms }

test "every weight that she can type is read exactly, and shown as she typed it" {
  for hundredths in 1..=2000 {
    typed = (F64(hundredths) / 100.0).to_fixed(2)
    expect read_weight(typed) == hundredths * 10
    expect kilograms(hundredths * 10) == typed
  }
}

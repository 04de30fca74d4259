test literal {
  2.0  => "2.0"
  0.1  => "0.1"
  -0.0 => "(-0.0)"
  -1.5 => "(-1.5)"
  1e30 => "1e+30"
  1e-7 => "1e-7"
}

test "a constant is written without loss" (bits: u32) {
  number = F32.from_bits(bits)
  if not number.is_finite() { return }
  expect literal(number).trim_prefix("(").trim_suffix(")").to_f32()?.bits() == bits
}

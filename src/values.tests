fn written(value: Value) -> Text {
  var out = List<u8>()
  _ = write_value(edit out, value, :with_ranges)
  out.utf8_lossy()
}

test written {
  :integer(-12)                 => "-12"
  :number(1.5)                  => "1.5"
  :number(-0.0)                 => "-0"
  :boolean(true)                => "1"
  :boolean(false)               => "0"
  :choice("STEPwise")           => "STEP"
  :text("".bytes)               => `""`
  :text("it's".bytes)           => `"it's"`
  :text(`a "b"`.bytes)          => `'a "b"'`
  :text(`'"`.bytes)             => `"'"""`
  :binary([])                   => "#10"
  :binary(List.filled(10, 'x')) => "#210xxxxxxxxxx"
  :integers([])                 => "()"
  :integers([1, -2])            => "(1,-2)"
  :numbers([0.5, 1e9])          => "(0.5,1e9)"
  :numbers([-0.0, 0.0])         => "(-0,0)"
}

test "a number that wouldn't read back is refused" {
  expect written(
    each(Value.number(F64.nan()), Value.numbers([1.0, F64.nan()]))
  ) fails :unwritable_number
}

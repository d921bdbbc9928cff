import ./parameters { Value }

// `AXIS2:POS 1.5mm` has the name `AXIS#:POSition`, the numbers [2] and the values [1.5].
pub data Command {
  // Exactly as it was declared, however it was typed.
  name: Text,
  // One for each `#` in the name.
  numbers: List<Int> = [],
  // One for each declared parameter.
  values: List<Value> = [],
}

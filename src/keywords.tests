test is_keyword {
  "POSition"  => true
  "X"         => true
  "SI111"     => true
  "TWO_THeta" => true
  ""          => false
  "position"  => false
  "2THeta"    => false
  "POSitioN"  => false
  "CHANnel1"  => false
  "PO S"      => false
  "A*"        => false
  "PÖS"       => false
}

test answers_to {
  "POSition", "POS"       => true
  "POSition", "pos"       => true
  "POSition", "PoSiTiOn"  => true
  "POSition", "PO"        => false
  "POSition", "POSI"      => false
  "POSition", "POSITIONS" => false
  "POSition", ""          => false
  "*RST", "*rst"          => true
  "*RST", "RST"           => false
}

test clash {
  "STATus", "STATe"      => true  // The short spellings are the same.
  "POSition", "POSITion" => true  // The long ones are.
  "STEP", "STEPsize"     => true  // One's long spelling is the other's short one.
  "STEp", "STEPsize"     => true
  "STEPsize", "STEp"     => true
  "POSition", "POSItive" => false
  "STARt", "STATus"      => false
}

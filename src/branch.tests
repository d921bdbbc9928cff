// Follows each header in turn, and returns the whole paths.
fn paths_of(line: Str) -> Text {
  var branch = List<Word>(), paths = List<Text>()
  for typed in line.split(';') {
    words = typed.trim_prefix(":").split(':').map(spelling => Word { spelling })
    path = Header { is_rooted: typed.starts_with(":"), words }.path_from(branch)
    branch = branch_after(branch, path)
    paths.push(path.map(word => word.spelling.utf8_lossy()).join(":"))
  }

  paths.join(" ")
}

test paths_of {
  "A;B"        => "A B"
  "A:B;C;D"    => "A:B A:C A:D"
  "A:B;C:D;E"  => "A:B A:C:D A:C:E"
  "A:B;:C:D;E" => "A:B C:D C:E"
  "A:B;:C;D"   => "A:B C D"
  "A:B;*RST;C" => "A:B *RST A:C"
}

// The implied path. A path is all the words from the root to a command, and its branch is all but
// the last of those. A line starts in the empty branch, and each command inherits the one before's.

// A keyword as it's typed. `AXIS2` has the spelling `AXIS` and the number 2.
pub data Word { spelling: [u8], number: Int? = none }

// The words that a command starts with. It's rooted if there's a colon before them.
pub data Header { is_rooted: Bool, words: List<Word> }

// Returns the path that this header means when it's typed in `branch`.
pub fn Header.path_from(self, branch: [Word]) -> List<Word> {
  if @is_rooted or is_common(@words) { @words } else { branch + @words }
}

// Returns the header with the fewest words that means `path` when it's typed in `branch`.
pub fn Header.shortest(branch: [Word], path: [Word]) -> Header {
  claim result.path_from(branch) == path

  if is_common(path) { return Header { is_rooted: false, words: path } }
  if branch.size < path.size
      and path[..branch.size] == branch
      and not is_common(path[branch.size..]) {
    return Header { is_rooted: false, words: path[branch.size..] }
  }

  Header { is_rooted: true, words: path }
}

// Returns the branch that the next command inherits, after `path` was reached from `branch`.
pub fn branch_after(branch: [Word], path: [Word]) -> List<Word> {
  if is_common(path) { branch } else { path[..max(path.size - 1, 0)] }
}

// A common command, such as `*RST`, can be typed in any branch, and doesn't leave it.
fn is_common(words: [Word]) -> Bool { words is [word] and word.spelling.starts_with("*") }

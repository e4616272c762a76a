// How the results name people. A name that could be taken for another, or for one of the app's
// labels, has its address too.
import ../../src/board { Board }

pub fn distinct_name(board: Board, name: Str, address: Str) -> Text {
  if board.ambiguous_names.has(name) { "{name} ({address})" } else { name }
}

pub fn member_name(board: Board, id: Str) -> Text {
  member = board.members.first_where(it => it.id == id) else panic("only members are counted")
  distinct_name(board, member.name, member.address)
}

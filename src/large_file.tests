import sim
import system { FakeDisk }

with Fs, Disk, FileInfo, FileControl = FakeDisk.new()

const size = 2 * piece_bytes + 3

fn number_piece(start: Size, edit piece: [u8]) { piece.fill(u8(1 + start / piece_bytes)) }

fn numbered() -> List<u8> {
  concat([List.filled(piece_bytes, u8(1)), List.filled(piece_bytes, u8(2)), [3, 3, 3]])
}

test "every piece is in its place, and outlasts a power cut" {
  set_time_limit(120s)
  save("large", size, number_piece, () => {})
  Disk.restart(each(0..4))
  expect io.read("large") == numbered() and io.list_names(".") == ["large"]
}

type NoPiece {}

test "a piece or a last check that fails leaves the old file, and nothing else" {
  io.save("large", "old")
  expect save(
    "large",
    size,
    (start, edit _piece) => if start > 0 { fail NoPiece {} },
    () => {},
  ) fails NoPiece {}
  expect save("large", size, number_piece, () => { fail NoPiece {} }) fails NoPiece {}
  expect io.read_text("large") == "old" and io.list_names(".") == ["large"]
}

test "whichever write or sync fails, the save fails and the file is whole" {
  set_time_limit(120s)
  io.save("large", "old")
  var has_saved = true
  simulate(() => save("large", size, number_piece, () => {}) catch _ { has_saved = false })
  Disk.restart(Sim.below(9))
  saved = io.read("large")
  expect saved == numbered() or (not has_saved and saved == "old".bytes)
}

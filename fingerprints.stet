// A few bytes that stand for all that an application deleted, added and relabeled.

import sha256

import ./elements { Piece, Relabeling }

internal type Fingerprint = [u8; 32]

internal fn fingerprint_of(removed: Piece, added: Piece, relabeled: [Relabeling]) -> Fingerprint {
  var bytes = List<u8>()
  put_piece(edit bytes, removed)
  put_piece(edit bytes, added)
  for relabeling in relabeled.sorted_by(relabeling => relabeling.node.number) {
    bytes.put_le_i64(relabeling.node.number)
    put_label(edit bytes, relabeling.old_label)
    put_label(edit bytes, relabeling.new_label)
  }

  sha256.sha256(bytes)
}

// Pieces that are equal give the same bytes, in whatever order they were filled. No others do,
// since each list and each label comes after its size.
fn put_piece(edit bytes: List<u8>, piece: Piece) {
  bytes.put_le_i64(piece.nodes.size)
  for id in piece.nodes.keys().sorted() {
    bytes.put_le_i64(id.number)
    put_label(edit bytes, piece.nodes[id])
  }

  bytes.put_le_i64(piece.edges.size)
  for id in piece.edges.keys().sorted() {
    edge = piece.edges[id]
    for number in [id.number, edge.from.number, edge.to.number] { bytes.put_le_i64(number) }
    put_label(edit bytes, edge.label)
  }
}

fn put_label(edit bytes: List<u8>, label: Str) {
  bytes.put_le_i64(label.size)
  bytes.extend(label)
}

// Proofs about two computers that see the job in the same way. The program calls nothing here.
part of computer

spec fn has_same_view(a: Computer, b: Computer) -> Bool {
  identical(a.orders, b.orders)
    and (every id: Int { a.has_member(id) == b.has_member(id) })
    and every map: Int { a.has_remaining(map) == b.has_remaining(map) }
}

proof fn same_view_gives_same_lists(a: Computer, b: Computer) {
  require has_same_view(a, b)
  claim identical(a.members(), b.members()) by {
    same_members_sorted(a.members(), b.members(), (x, y) => x < y)
  }

  claim identical(a.remaining(), b.remaining()) by {
    same_members_sorted(a.remaining(), b.remaining(), (x, y) => x < y)
  }
}

// Peers with the same members and remaining maps divide them identically, however each came by its
// news.
pub proof fn peers_divide_identically(a: Computer, b: Computer) {
  require has_same_view(a, b)
  claim divide(a.orders, a.members(), a.remaining()) == divide(b.orders, b.members(), b.remaining())

  same_view_gives_same_lists(a, b)
}

// Two peers that decide with the same view never start the same map. A tick forgets unheard peers
// before it decides, so the view that it decides with is the one that it leaves.
pub fn peers_never_start_the_same_map(edit a: Computer, edit b: Computer) -> ProofOnly<Bool> {
  claim result

  :start(first) = a.tick() else return proof_only(true)
  :start(second) = b.tick() else return proof_only(true)

  shares_of_a = divide(a.orders, a.members(), a.remaining())
  shares_of_b = divide(b.orders, b.members(), b.remaining())
  spec seat_a = a.members().find(a.id) else 0
  spec seat_b = b.members().find(b.id) else 0

  // Each took the first map of the share at its own seat.
  prove a.members()[seat_a] == a.id and shares_of_a[seat_a].first() == first.map

  // The prover can do without this half, but a reader needs both.
  prove b.members()[seat_b] == b.id and shares_of_b[seat_b].first() == second.map
  prove if a.id != b.id and has_same_view(a, b) { first.map != second.map } by {
    same_view_gives_same_lists(a, b)

    // These are two seats of one division, which puts no map in two shares.
    prove shares_of_a == shares_of_b and seat_a != seat_b
    prove shares_of_a[seat_a].has(first.map) and shares_of_a[seat_b].has(second.map)
  }

  proof_only(a.id == b.id or not has_same_view(a, b) or first.map != second.map)
}

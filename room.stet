// Says when a plane gives memory back.
//
// A plane's memory has to go with what's open in it now, and not with what it has finished. But
// giving back every byte at once would move all of its open chains for each small outline. So each
// store keeps its spare room until that's large beside what it holds, and then frees it all. By
// then, the move takes about as long as filling that room did.
//
//   Store    It holds                       It has room for at most
//   Chains   open segments and their ends   twice those, and `slack` more
//   Table    ends, or faces' edges          8 times those, or `slack` if that's more
//   Sheet    faces' edges, in tables        16 times those, and 4 times `slack` more
//   Seams    slivers that are waiting       4 times those, and `slack` more
//
// Those are all that a plane keeps of the mesh. Together they come to a few times what's open, and
// a few kilobytes. A store also starts afresh when the last thing in it is finished, so a plane
// with nothing open keeps no room at all.
//
// The claims in chains.stet, slots.stet and sheet.stet write their own bounds out, so that they
// check the numbers here. The bound on seams is only tested.

// Any store may have room for this many items, so that a few can come and go without allocating.
const slack = 32

// Chains count their room in steps. An end takes as much as two.
pub inline fn chains_should_pack(spare: Int, used: Int) -> Bool { spare > used + slack }

// A long ring pays for packing by itself, so the chains needn't wait for more spare room.
pub inline fn ring_pays_for_packing(ring_steps: Size, open_steps: Size) -> Bool {
  ring_steps > slack and 4 * ring_steps > open_steps
}

// A table is a quarter full once it's resized, so its items have to double or halve before that's
// done again.
pub inline fn table_slots(items: Size) -> Int { max(slack, 4 * items) }

pub inline fn table_should_shrink(slots: Size, items: Size) -> Bool {
  slots > max(slack, 8 * items)
}

// Each table has at least `slack` slots, so a sheet spreads its segments over many tables only
// while it has enough to fill them.
pub inline fn sheet_should_spread(segments: Size) -> Bool { segments == 256 }
pub inline fn sheet_should_gather(segments: Size) -> Bool { segments < 128 }

// A Map doesn't show its spare room, so the seams count the crossings that have gone by since they
// last freed it. Each of those has finished at most one sliver.
pub inline fn seams_should_shrink(crossings: Int, waiting_slivers: Size) -> Bool {
  crossings > 3 * waiting_slivers + slack
}

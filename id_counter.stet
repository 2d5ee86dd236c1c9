// Counts both sorts of id. This can't be in ids.stet, since kdtree.stet imports that, and its
// `must not panic` would then rule out the panic here.

// At a billion ids a second, they'd last for 292 years.
pub fn next_number(id: Int) -> Int { id.checked_add(1) else panic("the map has used up its ids") }

// What the tests and their fakes need to know of paths. It shares no code with tree.stet, so that a
// slip there can't change what the tests expect.

pub fn is_at_or_below(path: Str, top: Str) -> Bool { path == top or path.starts_with("{top}/") }

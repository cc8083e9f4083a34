// A table whose layouts were all rolled back isn't saved, since that's like having none.
pub fn drop_empty_layouts(edit pending: Pending) {
  pending.layouts.retain((_, own) => not own.entries.is_empty())
}

pub fn drop_empty_layouts(edit open: OpenTransactions) {
  for _, edit transaction in open.by_id { pending.drop_empty_layouts(edit transaction) }
}

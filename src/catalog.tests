import sha256
import ./copies
import ./scan { Contents, Label }

fn catalog_with(text: Str, is_finished: Bool = false) -> Catalog {
  contents = Contents { length: text.size, checksum: sha256.sha256(text) }
  label = Label { generation: 1, contents, is_finished }
  record = Record.new().begin_generation(0).confirm(label, [copies.receipt_for(1, label)], 1)
  var catalog = Catalog {}
  catalog.scans.put("hip", record else panic("one receipt is enough here"))
  catalog
}

fn is_allowed(before: Catalog, after: Catalog) -> Bool {
  var tx = saved_state.fake_tx("", Moment.epoch())
  saved_state.run_rules(before, after, edit tx)
  tx.broken_rule is none
}

test "the catalog lets a scan grow and finish, and nothing else" {
  expect is_allowed(Catalog {}, catalog_with("abc"))
  expect is_allowed(catalog_with("abc"), catalog_with("abcd"))
  expect is_allowed(catalog_with("abc"), catalog_with("abc", is_finished: true))

  expect not is_allowed(catalog_with("abc"), Catalog {})
  expect not is_allowed(catalog_with("abc"), catalog_with("ab"))
  expect not is_allowed(catalog_with("abc"), catalog_with("abX"))
  expect not is_allowed(catalog_with("abc", is_finished: true), catalog_with("abc"))
  expect not is_allowed(catalog_with("abc", is_finished: true), catalog_with("abcd", true))
}

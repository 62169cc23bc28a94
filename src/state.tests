test "a site at its quota can still replace a declaration, and doesn't hold up other sites" {
  var state = State {}
  quotas = Quotas { declarations: 1 }
  cart = PageState { page: "/cart", dialog: "-" }
  empty = Declaration { exit_keys: [], controls: [] }
  state.declare("shop", cart, empty, quotas)
  state.declare("shop", cart, empty, quotas)
  state.declare("shop2", cart, empty, quotas)
  expect state.declare("shop", PageState { ..cart, dialog: "help" }, empty, quotas) fails :full
}

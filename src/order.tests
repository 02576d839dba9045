fn node(thread: Size, sources: List<Size> = []) -> Node { Node { thread, sources } }

test "a thread's own events are in order" {
  order = Order([node(0), node(1), node(0)])
  expect order.leads(0, 2)
  expect not order.leads(2, 0)
}

test "a later event of another thread isn't ordered" {
  expect not Order([node(0), node(1)]).leads(0, 1)
}

test "a chain runs through a third thread, but only from before its first link" {
  order = Order([node(0), node(0), node(0), node(1, [1]), node(1), node(2, [4]), node(2)])
  expect order.leads(0, 6)
  expect order.leads(1, 6)
  expect not order.leads(2, 6)
}

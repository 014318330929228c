// What the book asks of the forest.
part of upstream

// An order's targets are linked in the order of its chains, and belong to no other.
spec fn Book.is_valid(self) -> Bool {
  opaque
  every slot: Slot<Orders> {
    if @orders.get(slot) is some(order) {
      order.chains.size == order.targets.size <= Int.max_value()
        and order.first_target == order.targets.get(0)
        and @links(slot, order.targets, 0)
    }
  }
}

spec fn Book.links(self, order: Slot<Orders>, targets: [Slot<Targets>], from: Int) -> Bool {
  (every j in 0..targets.size {
    every i in 0..j { targets[i] != targets[j] }
  })
    and every index, slot in targets {
      if index >= from {
        @targets.get(slot) is some(target)
          and target.order == order
          and target.next == targets.get(index + 1)
      }
    }
}

spec fn Book.demand(self, id: ChainId) -> Demand<Step>? {
  order = try @orders.get(id.order)
  target = try @targets.get(try order.targets.get(id.index))
  Demand { job: target.job, chain: try order.chains.get(id.index), priority: order.priority }
}

// Apart from one order, only what's known of their progress differs.
spec fn Book.has_orders_of(self, before: Book<Step>, changed: Slot<Orders>?) -> Bool {
  (every id: ChainId { id.order == changed or @demand(id) == before.demand(id) })
    and every slot: Slot<Orders> {
      slot == changed or match @orders.get(slot) {
        some(order) => before.orders.get(slot) is some(was)
          and order.serial == was.serial
          and order.priority == was.priority
          and order.chains == was.chains
          and order.targets == was.targets
        none => before.orders.get(slot) is none
      }
    }
}

spec fn Book.has_targets_of(self, before: Book<Step>) -> Bool {
  every slot: Slot<Targets> { @targets.get(slot) == before.targets.get(slot) }
}

// The pool's rules, in terms of its live requests. A job is named by its chain: the steps up to and
// including its own.
part of upstream

// What a request has asked for.
spec data Wish<Step: Key + Copy + Owned> { chains: List<List<Step>>, priority: Priority }

// This is none unless the request is live.
spec fn Book.wish(self, request: Request) -> Wish<Step>? {
  order = try @order(request)
  Wish { chains: order.chains, priority: order.priority }
}

spec fn Book.has_wishes_of(self, before: Book<Step>, changed: Request?) -> Bool {
  every request: Request { request == changed or @wish(request) == before.wish(request) }
}

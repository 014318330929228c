// A generic claim is proved only for the types that something uses it with. This uses the rules,
// and the calls that the examples don't make, with a pool of pictures.
import ./pictures { Picture, Progress, Step }
import ./upstream { ChainResult, Pool, Request }

pub fn use_with_pictures(
  edit pool: Pool<Step, Progress, Picture>,
  other: Pool<Step, Progress, Picture>,
  request: Request,
  chain: [Step],
  given: ChainResult<Step, Picture>,
) -> Int? {
  _ = pool.set_priority(request, 1)
  _ = pool.call_off(chain, "too slow")

  // No proof needs these steps, but they're what has the rules proved for these types.
  proof {
    pool.priorities_are_highest()
    pool.identical_jobs_are_one(chain)
    pool.has_just_what_is_needed(chain)
    pool.gives_only_the_reason(other, chain, given)
    pool.shares_no_request(other, request)
  }

  pool.priority_of(chain)
}

// No picture is saved twice, and none goes missing because another was taken or withdrawn.
pub fn hands_over_once(
  edit pool: Pool<Step, Progress, Picture>,
  chains: [List<Step>],
  unwanted: Int,
) -> Bool {
  claim result

  request = pool.submit(chains, 0) catch _ { return true }
  (first, _) = pool.take_next(request) else return true
  _ = pool.withdraw(request, unwanted)
  (second, _) = pool.take_next(request) else return true
  if second == first or second == unwanted { return false }
  rest = pool.collect(request) else return true
  for index, chain in rest {
    if (chain is :left) != (index == first or index == second or index == unwanted) { return false }
  }

  rest.size == chains.size
}

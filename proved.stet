// A generic claim is proved only for the types that something uses it with. This uses the rules,
// and the calls that the examples don't make, with a pool of pictures.
import ./pictures { Picture, Progress, Step }
import ./upstream { Pool, Request }

pub fn use_with_pictures(
  edit pool: Pool<Step, Progress, Picture>,
  other: Pool<Step, Progress, Picture>,
  request: Request,
  chain: [Step],
) -> Int? {
  _ = pool.set_priority(request, 1)
  _ = pool.withdraw(request, 0)
  _ = pool.take_next(request)

  // No proof needs these steps, but they're what has the rules proved for these types.
  proof {
    pool.priorities_are_highest()
    pool.identical_jobs_are_one(chain)
    pool.has_just_what_is_needed(chain)
    pool.shares_no_request(other, request)
  }

  pool.priority_of(chain)
}

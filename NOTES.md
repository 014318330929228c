# Notes

## Rules that must always hold
1. A job's priority always equals the highest among the live requests that need it. A request needs exactly the jobs of its remaining chains, finished or not. Those are the chains that haven't been taken or withdrawn.
2. Identical jobs never run at the same time.
3. A job is dropped only when its last requester leaves.
4. A job that yields resumes from its checkpoint.
5. An urgent job doesn't wait behind a less urgent one for longer than a checkpoint.
6. A change of priority, a failure, a take or a withdrawal touches only the jobs and requests that it affects, however many chains those requests have.
7. A chain fails exactly when one of its own jobs has had three failed tries, and every other chain still gets its own output. Neither that job nor any after it is handed to a worker, and the other rules still hold for them.
8. A run that's called off counts as exactly one failed try, however it ends, and none of its output, progress or error reaches a request or a later run. Its job goes back in line only when its worker reports or is stopped.
9. No output from a stretch of work that saw its worker's cancel or deadline reaches a request or a later job.
10. Each chain's result is handed over at most once, under its own index. None is lost unless its chain is withdrawn or its request is canceled.
11. However many tasks are in `wait_for_next`, and however their waits end, none sleeps on while its request has a result to take, or has no more.
12. A shared pool keeps nothing for a request that has left.
13. A checkpoint that says to carry on takes no longer for a large picture than for a small one, whether or not its worker is isolated.

## Other rules
### Whose turn it is
- Any Int is a priority. Among equals the oldest job starts first, and a job keeps its age whenever it goes back in line. A job never yields to an equal.
- There's no aging, so urgent work may hold up the night's work forever.
- A job yields only if the more urgent ready jobs outnumber the idle workers, or `workers` was lowered. The first to reach a checkpoint yields, even if a less urgent one is running too.

### How a run ends
- If a job's last requester leaves while it runs, it has no priority, and it's dropped when its worker next reports. A request that takes it over before then gets its progress too.
- A failed try keeps its progress, unless it was stopped or called off. While the pool holds a job that has failed for good, a new chain through it fails at once. Once it's dropped, a new request gets three fresh tries.
- A stretch of work, which is one call of `advance`, sees its worker's cancel or deadline if that cuts a wait short, or if it asks. A time limit of its own doesn't count. An output from a stretch that didn't see it is kept, even if it's late.
- `call_off` succeeds only if the job is running, is needed and isn't already called off. `waiting_for` says that it's running until the run ends, and only then is its try counted. Its checkpoint says `:called_off` even if it would have yielded, but `:dropped` if no live request needs the job by then.
- A pool treats a Request with another key as one that has left. It panics if it's given a Run with another key, or is asked to end one whose job it isn't running. A shared pool always has a key.

### Results and waits
- A request with an empty chain is refused whole, and one with no chains is done at once.
- Chains are taken in the order that they got an output or failed, and the lowest index first in a tie.
- Of the requests that one failure or output makes done, `next_done` reports the oldest first. Taking or withdrawing a chain of a request that's done doesn't change whether or when it's reported.
- `wait_for_next` takes nothing in a task that's already canceled or past its deadline, even if a result is there, since that task couldn't save it. It still says if there are no more, or if the request has left. A `wait` in such a task does collect a request that's done.
- If a request loses its last chain during a `wait_for_next`, that wait says that there are no more, even if the request is collected or canceled before the task runs again.

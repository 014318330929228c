# Notes

## Open questions
- May a job have several inputs, as a picture of a whole room would? SPEC.md speaks of chains, so a job has at most one. A request may have many chains.

## Rules that must always hold
1. A job's priority always equals the highest among the live requests that need it.
2. Identical jobs never run at the same time.
3. A job is dropped only when its last requester leaves.
4. A job that yields resumes from its checkpoint.
5. An urgent job doesn't wait behind a less urgent one for longer than a checkpoint.
6. A change of priority touches only the jobs that it affects.
7. A chain fails exactly when one of its own jobs has had three failed tries. Every other chain still gets its own output.
8. A job that has failed for good is never handed to a worker, and nor is any job after it.
9. Failing a job touches only the jobs and requests that it affects, and rules 1 to 6 hold for failed jobs too.
10. A shared pool keeps nothing for a request that has left.

## Other rules
- Among jobs of equal priority the oldest starts first, and a job keeps its age through loans and yields. A job never yields to an equal.
- There's no aging, so urgent work may hold up the night's work forever.
- A job yields only if the more urgent ready jobs outnumber the idle workers, or `workers` was lowered. The first to reach a checkpoint yields, even if a less urgent one is running too.
- A request needs every job of its chains, including the finished ones, until it leaves. Nothing is cached after that.
- If a job's last requester leaves while it runs, it has no priority, and it's dropped with its inputs when its worker next reports. A request that comes before then takes it over, with its progress and its failed tries.
- After its first and second failed tries, a job goes back in line with its age and priority, so it may be tried again at once.
- A stop counts against whichever job the worker was running, even if another task caused it, or the worker had already been canceled.
- If `advance` fails in a worker that has been canceled or is past its deadline, that doesn't count, whatever the error.
- A request with no chains is done at once.
- Of the requests that one failure or output settles, `next_done` reports the oldest first.
- A `workers.wait` that's canceled, runs out of time, or is stopped by a panic or a limit cancels its request. A request that nobody is waiting for outlives the task that submitted it.
- A stopped worker's job starts from the beginning, and may do so before the cleanups of that worker's own values have run.
- A plain Pool's key is optional. Two without keys take each other's Requests and Runs for their own.
- A pool panics if it's asked to finish or take back a Run whose job it isn't running, even if it has no key.

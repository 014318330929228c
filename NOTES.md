# Notes

## Open questions
- May a job have several inputs, as a picture of a whole room would? SPEC.md speaks of chains, so a job has at most one. A request may have many chains.
- May urgent work hold up the night's work forever? It does here, since aging would break rule 1.

## Rules that must always hold
1. A job's priority always equals the highest among the live requests that need it.
2. Identical jobs never run at the same time.
3. A job is dropped only when its last requester leaves.
4. A job that yields resumes from its checkpoint.
5. An urgent job doesn't wait behind a less urgent one for longer than a checkpoint.
6. A change of priority touches only the jobs that it affects.

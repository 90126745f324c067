# Notes

## Open questions about the spec
- **Should the supervisor know which process is the saw?** It doesn't. The spec says that a file
  gives the dependencies, so the saw is protected because the file says that it depends on coolant
  and dust. To keep that from being forgotten, every process has to have a `depends_on`.
- **How prompt is "promptly"?** The saw gets SIGTERM as soon as a failure is noticed, and SIGKILL
  after its own grace period. The default times are guesses, which the shop has to set for its saw.
- **What happens after a process is given up on?** The supervisor carries on with the processes that
  don't depend on it. Only starting the supervisor again gives that process another try.

## Rules that must always hold
1. The saw is never started unless coolant and dust monitoring are both sending heartbeats.
2. When either of them exits or goes quiet, the saw is told to stop at once.
3. The supervisor never stops a healthy coolant pump or dust monitor while the saw is still running,
   and never restarts a failed one until the saw has gone.
4. There are never two copies of a process.
5. A process that restarts too often is given up on, its dependents stay down, and the log says why.
6. Shutdown leaves nothing running. A process gets its whole grace period, and is then killed.

# Notes

## Open questions about the spec
- **Does an inclusion bring back a combination that an exclusion matches?** Here it doesn't. The spec
  speaks of what "survives the exclusions", so they are applied last. (GitHub Actions does the opposite.)
- **What are a job's siblings?** Here they are the other combinations of the same template. A failure
  cancels those, and leaves unrelated templates alone.
- **Does a job wait for a whole template, or only for the combinations that match its own?** Here it waits
  for the whole template.
- **Can anything stop a cleanup job?** Here only its own timeout can, or killing the runner outright. A
  second Ctrl-C doesn't.

## Rules that must always hold
1. Each combination that survives the exclusions becomes exactly one job, and nothing else becomes one.
2. No job is started twice, or before its prerequisites have settled.
3. A tolerated failure never cancels its siblings or fails the run.
4. A condition is evaluated only after every job that it mentions has settled.
5. Canceling a run starts no more ordinary jobs, and never stops or drops a cleanup job.
6. The run passes only if it wasn't canceled, and every job passed, was skipped or was tolerated.

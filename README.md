# gather

An outgoing byte queue that copies small pieces together, borrows large ones and resumes exactly
where a partial write stopped. SPEC.md describes it.

# Offers Waiting for an Answer

A console for a simulated freelance marketplace, which decides how many people to invite to each job.
It's a web page written in Stet, and SPEC.md is its brief.

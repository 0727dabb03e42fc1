# Honest progress for long jobs

An HTTP job service that turns workers' nested progress reports into one steady percentage, and a
finishing estimate that's learned from earlier runs.

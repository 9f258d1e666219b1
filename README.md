# Microscope scheduler

An HTTP service on Postgres, where certified researchers book microscope time against grant budgets.

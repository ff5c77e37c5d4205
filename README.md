# Seedlings for the Rainy Season

An HTTP service on Postgres that follows a community nursery's seedlings, and matches the survivors
to planting sites.

# License Duties Tracker

An HTTP service on Postgres that carries license duties through a product's components, and shows which outgoing licenses the startup's policy allows.

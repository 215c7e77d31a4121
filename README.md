# Tire Stock Pairing

An HTTP service on Postgres that searches a used-tire dealer's stock and proposes matched sets.
